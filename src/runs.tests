// Takes a batch through the program's stages, as main does, but without any files.
import ./batch { Machine }
import ./helpers { entries_of, line_of, sample_rules }
import ./inspection { Verdict }
import ./names { Name }
import ./orders { Order }
import ./report
import ./rework
import ./rules { Rules, RulesFile }
import ./stock { Entry, Stock }

pub fn order_book_of(orders: [Order]) -> Map<Name, Order> {
  Map.of(orders, order => (order.id, order))
}

pub fn verdicts_for(factory_rules: Rules, orders: [Order], machines: [Machine]) -> List<Verdict> {
  inspection.inspect_batch(factory_rules, order_book_of(orders), machines)
}

pub fn report_for(
  file: RulesFile,
  orders: [Order],
  machines: [Machine],
  entries: List<Entry>? = none,
) -> Text {
  factory_rules = Rules(file)
  verdicts = verdicts_for(factory_rules, orders, machines)
  counted = entries.map(listed => Stock(listed))
  report.text(machines, verdicts, rework.plan(factory_rules, verdicts, counted))
}

// Returns the steps, and then any short needs, for a line in the notation of helpers.tests.
pub fn rework_list_under(factory_rules: Rules, line: [Str], counted: Stock? = none) -> List<Text> {
  (orders, machines) = line_of(line)
  plan = rework.plan(factory_rules, verdicts_for(factory_rules, orders, machines), counted)
  plan.steps.map(step => report.step_text(machines, step))
    + plan.short.map(need => "{machines[need.machine].id} is short of {need.requirement.model}")
}

pub fn rework_list(line: [Str]) -> List<Text> { rework_list_under(sample_rules(), line) }

pub fn work_from(entries: Str, line: [Str]) -> List<Text> {
  rework_list_under(sample_rules(), line, Stock(entries_of(entries)))
}
