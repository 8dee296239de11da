// The open book, which is saved in the browser.
import storage
import ./example { example_book }

live slot = storage.slot("keyword-book", example_book(), area: :unsent)

pub live book = @slot.value
