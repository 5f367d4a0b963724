test "a file is named after the essay, without its folder or its .txt" {
  expect usual_export("notes/essay.txt", :text).display() == "./essay.sheets.txt"
  expect usual_export("essay.md", :pages).display() == "./essay.md.sheets.html"
  expect numbered_rescue("notes/essay.txt", 2, "state").display() == "state/essay.rescued-2.txt"
}

test "a long name is cut to fill 255 bytes for an export, and to 230 for every rescue" {
  essay = "a".repeat(255)
  expect usual_export(essay, :text).display() == "./{essay[..244]}.sheets.txt"
  expect usual_export(essay, :pages).display() == "./{essay[..243]}.sheets.html"
  number = each(1, 10)
  expect numbered_rescue(essay, number, none).display() == "./{essay[..230]}.rescued-{number}.txt"
}
