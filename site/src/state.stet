// The one book that the page shows, which is kept in the browser.
import storage
import ./rules/day { Day }
import ./rules/example { example_book }

live store = storage.slot("code-book", example_book())

pub live book = @store.value
pub live day = Day(@book)
