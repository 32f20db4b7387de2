// Runs library.feature against a tiny lending library. One scenario fails and one has a sentence
// with no template, so that the report has something to show.
import sentences { Phrases, Step }

const feature_text: Str = embed "library.feature"
const loan_days = 14

type Usd = Decimal(2)

type Library {
  books: Set<Text> = Set(),
  borrowers: Map<Text, Text> = Map(),
  debts: Map<Text, Usd> = Map(),
  daily_fine: Usd = 0,
}

data Refused { reason: Text }

fn Library.can_lend(self, title: Str) -> Bool { @books.has(title) and not @borrowers.has(title) }

fn Library.lend(edit self, title: Str, member: Str) {
  if not @can_lend(title) { fail Refused { reason: "{title} isn't on the shelf" } }
  @borrowers[title] = member
}

fn Library.take_back(edit self, title: Str, days: Int) {
  member = @borrowers.swap_remove(title) else fail Refused { reason: "{title} isn't out" }
  if days > loan_days {
    @debts.get_or_insert(member, 0) += @daily_fine * (days - loan_days)
  }
}

type Tag = own | set_fine | borrow | give_back | check_refused | check_debt | cancel_loans

fn library_phrases() -> Phrases<Tag> {
  var phrases = Phrases<Tag>.new()
  phrases.add(`the library owns {title:quoted}`, :own)
  phrases.add(`the fine is ${fine:decimal} a day`, :set_fine)
  phrases.add(`{member:word} borrows {title:quoted}`, :borrow)
  phrases.add(`{title:quoted} is lent to {member:word}`, :borrow)
  phrases.add(`{title:quoted} is returned after {days:int} days`, :give_back)
  phrases.add(`{member:word} can't borrow {title:quoted}`, :check_refused)
  phrases.add(`{member:word} owes ${debt:decimal}`, :check_debt)
  phrases.add("every loan is canceled", :cancel_loans)
  phrases
}

fn execute(edit library: Library, step: Step<Tag>) {
  match step.tag {
    :own => library.books.add(step.text("title"))
    :set_fine => library.daily_fine = step.decimal<Usd>("fine")
    :borrow => library.lend(step.text("title"), step.text("member"))
    :give_back => library.take_back(step.text("title"), step.int("days"))
    :check_refused => sentences.check_equal(library.can_lend(step.text("title")), false)
    :check_debt => {
      debt = library.debts.get(step.text("member")) else 0
      sentences.check_equal(debt, step.decimal<Usd>("debt"))
    }
    :cancel_loans => library.borrowers.clear()
  }
}

fn main() -> u8 {
  feature = sentences.parse("library.feature", feature_text)
  report = sentences.plan(library_phrases(), [feature]).run(() => Library {}, execute)
  Console.print("{report}")
  if report.has_passed() { 0 } else { 1 }
}
