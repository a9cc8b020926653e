import ./samples { cantilever, equations_of, factor_in_memory, random_frame }

// The blocks of the new design that the old one's can't stand in for.
fn changed_blocks(old_text: Str, new_text: Str) -> List<Int> {
  before = of_blocks(equations_of(old_text))
  var changed = List<Int>()
  for index, fingerprint in of_blocks(equations_of(new_text)) {
    if before.get(index) != fingerprint { changed.push(index) }
  }

  changed
}

test "a changed beam spoils its own block and those that build on it" {
  text = cantilever(32)
  expect changed_blocks(text, text.replace("J2 glulam deck", "J2 glulam heavy")) == [0, 1, 2, 3]
  expect changed_blocks(text, text.replace("J17 glulam deck", "J17 glulam heavy")) == [1, 2, 3]
  expect changed_blocks(text, text.replace("J18 glulam deck", "J18 glulam heavy")) == [2, 3]
  expect changed_blocks(text, "{text}beam stay J12 J30 glulam deck pinned") == [1, 2, 3]
}

test "loads, comments and names spoil nothing" {
  text = cantilever(16)
  expect changed_blocks(text, "# new\n{text.replace("J", "K")}load K3 y 7").is_empty()
}

test "a span beyond a clamp doesn't depend on the one before it" {
  text = "{cantilever(33)}support J17 x y z rx ry rz\n"
  expect changed_blocks(text, text.replace("J2 glulam deck", "J2 glulam heavy")) == [0, 1]
}

test "a block that keeps its fingerprint keeps its factor, whichever beam changes" {
  text = random_frame(each(1, 2), 26)
  n = each(1..26)
  line = text.lines().first_where(line => line.starts_with("beam B{n} ")) else panic("it's there")
  changed_text = each(
    text.replace(line, line.replace("deck", "heavy")),
    "{text}beam extra J{n} J{(n + 7) % 26} glulam deck pinned\n",
  )

  changed = changed_blocks(text, changed_text)
  expect not changed.is_empty()
  before = factor_in_memory(equations_of(text))
  for index, block in factor_in_memory(equations_of(changed_text)) {
    if not changed.has(index) { expect block == before[index] }
  }
}
