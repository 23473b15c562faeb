import ./charts { drawing_of, heart, loose_heart }

pub fn names(notebook: Notebook) -> List<Text> {
  notebook.designs.values().map(design => design.name)
}

pub fn with_heart() -> Notebook {
  var notebook = Notebook()
  notebook.save("first", " Heart\u{a0}", drawing_of(heart)) catch _ { panic("it's empty") }
  notebook
}

test "a design is kept under its trimmed name, loose or not" {
  var notebook = with_heart()
  notebook.save("second", "Loose", drawing_of(loose_heart))
  expect names(notebook) == ["Heart", "Loose"]
  expect json.decode<Notebook>(json.encode(notebook)) == notebook
}

test "a name that's blank, too long or another pie's is refused, and nothing changes" {
  (name, expected) = each(
    (" heart ", Refusal.taken_name),
    ("Cherry Checker", Refusal.taken_name),
    ("PEACH FREESTYLE", Refusal.taken_name),
    ("", Refusal.no_name),
    ("   ", Refusal.no_name),
    ("\u{3000}\t", Refusal.no_name),
    ("abcdefghijklmnopqrstuvwxy", Refusal.long_name),
  )

  var notebook = with_heart()
  var refusal: Refusal? = none
  notebook.save("second", name, drawing_of(heart)) catch e { refusal = e }
  expect refusal == expected and notebook == with_heart()
}

test "a design can keep its own name, in any case" {
  var notebook = with_heart()
  notebook.save("first", "HEART", drawing_of(heart))
  expect names(notebook) == ["HEART"]
}

test "a thirteenth is refused, but any of the twelve can be changed, and the order is kept" {
  var notebook = Notebook()
  for i in 1..=12 { notebook.save("{i}", "{i}", drawing_of(heart)) }
  expect notebook.save("13", "13", drawing_of(heart)) fails Refusal.full
  notebook.save("3", "three", drawing_of(loose_heart))
  notebook.delete("2")
  notebook.save("13", "13", drawing_of(heart))
  expect names(notebook).join(" ") == "1 three 4 5 6 7 8 9 10 11 12 13"
}
