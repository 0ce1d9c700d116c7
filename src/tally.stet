// Counts the questions that the terminal is asked and the answers that it gives, and makes up for
// lost answers.
//
// The answers are all alike, so all that one can do is confirm the next question in order. A lost
// answer looks just like a late one, and would leave the count behind for good. A roll call mends
// that without guessing. It's a run of questions with no frame among them, and goes like this:
//
// 1. `suspect_loss` or `insist` records that answers may have been lost.
// 2. The next time that play waits for the terminal, link.stet writes the questions that
//    `call_roll` asks for. Play then goes on waiting while `is_calling_roll`.
// 3. `note_answer` gets to the first of those questions, which proves that the terminal has had
//    every frame. So it confirms them all.
//
// Say that 10 questions have been asked and 7 confirmed, so the roll call starts at 11. The next
// three answers may be late ones, to 8, 9 and 10. Only a fourth has to be to the roll call. So it
// needs 11 - 7 answers, and asks twice as many questions, since some of its own may be lost too.

// Whether answers may have been lost since the terminal last caught up.
type Doubt =
  | no_doubt
  | suspected  // a roll call is due, unless one is under way
  | insisted   // it's due even then, since all of that one's answers may be lost too

// Questions are numbered from 1, and 0 stands for none yet.
pub type Tally {
  pub readonly asked: Size = 0,      // the last question
  pub readonly confirmed: Size = 0,  // the terminal has had this question, and all before it
  last_write: Size = 0,              // the first question of the last frame or roll call
  roll_call: Size = 0,               // the first question of the last roll call, before any repeat
  missing: Size = 0,                 // how many answers haven't come
  doubt: Doubt = :no_doubt,
  pub readonly has_answered: Bool = false,
}
  claim @roll_call <= @last_write <= @asked
  // What was written last is confirmed all at once, along with everything before it.
  claim @confirmed < @last_write or @confirmed == @asked
  // So a confirmed question's answer can still be missing. It may be lost, or still on its way.
  claim @asked - @confirmed <= @missing <= @asked
  claim every method except [note_answer] { @confirmed == old @confirmed }

pub fn Tally.new() -> Tally { Tally {} }

// Counts questions that are written together.
pub fn Tally.ask(edit self, count: Size) {
  require count > 0
  claim @asked == old @asked + count and @last_write == old @asked + 1

  @last_write = @asked + 1
  @asked += count
  @missing += count
}

pub fn Tally.suspect_loss(edit self) {
  if @doubt is :no_doubt { @doubt = :suspected }
}

pub fn Tally.insist(edit self) { @doubt = :insisted }

// Returns how many questions to write, which is 0 unless a roll call is due.
//
// A new one takes the 3 unconfirmed questions of the example to 3 + 8, and another would take those
// to 11 + 24. So one that's under way is only repeated, which needs no more answers than before.
pub fn Tally.call_roll(edit self) -> Size {
  if @doubt is :no_doubt or (@doubt is :suspected and @is_calling_roll()) { return 0 }
  first = if @is_calling_roll() { @roll_call } else { @asked + 1 }
  answers_needed = first - @confirmed
  count = 2 * answers_needed
  @ask(count)
  (@roll_call, @doubt) = (first, :suspected)
  count
}

pub fn Tally.is_calling_roll(self) -> Bool { @confirmed < @roll_call }

pub fn Tally.note_answer(edit self) {
  // The first answer that comes needn't be to the first question.
  if not @has_answered { @suspect_loss() }
  @has_answered = true
  if @missing > 0 { @missing -= 1 }
  @confirmed += 1

  // Nothing has been drawn since. So the rest of a roll call's answers are right behind this one,
  // or else they stand for the ones that were lost.
  if @confirmed >= @last_write { (@confirmed, @doubt) = (@asked, :no_doubt) }
}

// Whether no answer can still be on its way.
pub fn Tally.is_settled(self) -> Bool { @missing == 0 }
