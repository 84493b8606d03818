import ./name { Name, agree, named }

test "a degree isn't someone's initials" {
  expect not agree(named("Ann Lee, M.D."), named("Mary Lee"))
  expect not agree(named("Ann Lee M.D."), named("Ann Davis"))
  expect agree(named("Ann Lee, Ph.D."), named("Ann Lee"))
}

test "initials aren't a degree" {
  (a, b) = each(
    ("Lee, M.D.", "Mary Lee"),
    ("Dr Lee, M.D.", "Mary Lee"),
    ("de Vries, J.P.", "J.P. de Vries"),
    ("Smith, John A.B.", "John Adam Smith"),
    ("Rahman, Md", "Md Rahman"),
  )
  expect agree(named(a), named(b))
  expect not agree(named("Garcia Lopez, M.D."), named("Garcia Lopez, J.D."))
  expect not agree(named("Smith, John A.B."), named("John Carl Smith"))
}

test "a leading Professor, Rev, Reverend or Sir counts as Prof does" {
  title = each("Professor", "Rev.", "REVEREND", "Sir", "Rev Dr", "Prof.Sir")
  for form in ["_ Ann Lee", "_ Lee", "Lee, _ Ann", "_ Lee, Ann", "_ Lee, M.D.", "Mrs _ Lee (IT)"] {
    expect named(form.replace("_", title)) == named(form.replace("_", "Prof"))
  }

  expect Name.parse("Professor") is none
}

test "BSc, MSc, CFA, MBE or OBE after a whole name is a degree" {
  degree = each("BSc", "MSc", "CFA", "MBE", "OBE")
  for whole in ["Ann Lee", "Ann Lee,", "Lee, Ann", "Lee, A.B.,", "Van Morrison", "de Vries, Jan,"] {
    expect named("{whole} {degree}") == Name { ..named(whole), degrees: degree.lower_ascii() }
  }
}

test "anywhere else those words are names" {
  word = each("sir", "rev", "obe")
  for form in ["Ann _", "_, Ann", "Mr _", "Ann _, M.D.", "Ann _ MSc"] {
    expect named(form.replace("_", word)).family == word
  }

  expect named(each("Obe Lee", "Lee, Obe", "de Vries, Obe")).given == "obe"
}
