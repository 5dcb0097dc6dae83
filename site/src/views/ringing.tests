import test_tabs { css, open_tab }

test "a pitch is named by its nearest note" {
  expect [440.0, 196.0, 261.63, 258.0, 188.0].map(note_name)
    == ["A4", "G3", "C4", "C4 −24¢", "F♯3 +28¢"]
}

test "a pitch can be heard from the sheet and from the form, which stays open" with test_tabs {
  tab = open_tab("/")
  tab.click("BG-04")
  tab.click("Hear G3 +16¢")
  tab.click("Edit")
  tab.type("Ringing pitch", "220")
  tab.click("Hear A3")
  expect tab.count(css("dialog.editor")) == 1
}
