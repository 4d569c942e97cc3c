import test_tabs { BrowserTab, css }
import ../helpers { open_tin }
import ../rules/book { DoorEntry }
import ../rules/sample { sample_book }

with test_tabs

fn runs_left_to_right(tab: BrowserTab, selector: Str) -> Bool {
  lefts = tab.bounding_boxes(css(selector)).map(box => box.x)
  lefts.size > 1 and List.filled_by(lefts.size - 1, i => lefts[i] < lefts[i + 1]).all(it => it)
}

test "an office with an Urdu name has its mark before the tin's number" {
  var book = sample_book()
  office = sample.door(book, "Express Towers")
  entry = DoorEntry { name: "بیت الامن", side: :office, round: book.doors[office].round }
  book.save_door(office, entry)
  book.remark(:office)
  expect runs_left_to_right(open_tin(book, "Esha"), ".issued b")
}
