// The page's state: the saved shops, and which return is open. Every change goes through here.
import storage
import ../tax/book { sample_book }
import ../tax/questions
import ../tax/worksheet

live store = storage.slot("shops", sample_book(), area: :unsent)

pub live shop = @store.value.clients[0].shop
pub live sheets = worksheet.work_out(@shop)
pub live sheet = @sheets[@sheets.size - 1]
pub live open_questions = questions.questions(@sheet)
