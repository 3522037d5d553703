// A lemma which shows that no leftover is listed twice.
part of findings

proof fn is_alone(parts: [Part], part: Part) {
  require every j in 0..parts.size {
    every i in 0..j { parts[i] != part or parts[j] != part }
  }

  claim parts.count_of(part) <= 1
}
