import server/scenarios
import ./main { check, doubled, one_machine, refusal, with_tool }

test "a repeated machine or a padded name is refused" with scenarios {
  with_tool(() => {
    expect check(batch_json: doubled(one_machine))
      == refusal("batch.json: machine PC-1 is listed twice")
    expect check(batch_json: one_machine.replace("C8", "C8 "))
      == refusal(`batch.json: "[0].parts[0].model": can't be empty or padded with spaces`)
  })
}

test "an unknown field is refused" {
  expect parse(one_machine.replace(`"C8"`, `"C8", "serial_no": "1"`)) fails json.Error { .. }
}
