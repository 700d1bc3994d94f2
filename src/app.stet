// Where the user is in a session, and what they can do from there. It knows nothing of the
// terminal.
import ./course { Course }
import ./deck { Deck }
import ./drill { Drill, Question, cards, is_answered, is_refused }
import ./grade { Grade, is_grade_for }
import ./lineup { Lineup }
import ./matching
import ./names
import ./orders { are_among }
import ./precedence { Item, Precedence }
import ./round { Round, is_round_of }

pub type Screen =
  | menu
  | study(order: List<Item>)
  | recite(Round, entries: List<Item>)
  | review(Grade, Lineup)
  | drill(Drill)

// Why what was typed wasn't taken. None of these counts as a mistake.
pub type Refusal = unknown | ambiguous | outside_round | repeated(Item) | not_required(Question)

// The courses are frozen because the event loop copies the whole App at each key.
pub type App {
  pub readonly courses: List<Frozen<Course>>,
  pub readonly selected: Size = 0,
  pub readonly screen: Screen = :menu,
  pub typed: Text = "",
  pub readonly refusal: Refusal? = none,
} where selected < courses.size
  claim belongs_to(@screen, @courses[@selected].deck.precedence)
  // Only the end of an attempt changes progress.
  claim every method except [add_entry, stop_early, grade_save_and_review] {
    identical(@courses, old @courses)
  }

// No entry is repeated or outside its round, and neither entries nor a grade are carried over from
// another list.
spec fn belongs_to(screen: Screen, precedence: Precedence) -> Bool {
  match screen {
    :recite(round, entries) => is_round_of(round, precedence) and are_among(entries, round.asked)
    :review(grade, lineup) => is_grade_for(grade, precedence) and lineup.goal == grade.corrected
    :menu | :study(_) | :drill(_) => true
  }
}

pub fn App.new(courses: [Course]) -> App {
  require not courses.is_empty()

  App { courses: courses.map(course => Frozen.of(course)) }
}

pub fn App.deck(self) -> Frozen<Deck> { @courses[@selected].deck }

pub fn App.course(self) -> Frozen<Course> { @courses[@selected] }

pub fn App.select(edit self, position: Size) {
  require position < @courses.size, @screen is :menu

  @selected = position
}

pub fn App.show_menu(edit self) { @go_to(:menu) }

pub fn App.study(edit self) { @go_to(:study(@course().study_order())) }

pub fn App.recite(edit self) {
  claim @screen is :recite(round, []) and round.asked.size == @deck().names.size

  @go_to(:recite(Round.whole(@deck().precedence), []))
}

pub fn App.start_short_round(edit self) {
  claim if @course().short_round() is some(chosen) {
    @screen is :recite(round, []) and round == chosen
  }

  if @course().short_round() is some(round) { @go_to(:recite(round, [])) }
}

// Just the item that's named is added, and what's refused leaves the entries as they were.
spec fn with_typed(round: Round, entries: [Item], all_names: [Text], typed: Str) -> [Item] {
  match matching.find(all_names, typed, entries) {
    :one(item) if round.asked.has(item) and not entries.has(item) and not typed.is_blank() =>
      entries + [item]
    else => entries
  }
}

// Adds what's typed to the entries, and grades and saves them once every item is there.
pub fn App.add_entry(edit self) {
  claim if old @screen is :recite(round, before) {
    spec after = with_typed(round, before, @deck().names, old @typed)
    if before.size < after.size == round.asked.size {
      @screen is :review(grade, _) and grade.round == round and grade.entries == after
    } else {
      @screen is :recite(same, entries) and same == round and entries == after
    }
  }

  claim if old @screen is :recite(round, before) {
    spec after = with_typed(round, before, @deck().names, old @typed)
    (@refusal is none) == (before.size < after.size or (old @typed).is_blank())
  }

  // What the whole list would give as an entry is still that entry.
  claim if old @screen is :recite(round, before) and not (old @typed).is_blank() {
    if matching.find(@deck().names, old @typed) returns whole {
      if whole is :one(item) and round.asked.has(item) and not before.has(item) {
        with_typed(round, before, @deck().names, old @typed) == before + [item]
      }
    }
  }

  // That holds because leaving out what was said only settles refusals.
  proof matching.said_only_settles_refusals(@deck().names, @typed, @said())
  item = @typed_item() else return
  :recite(round, entries) = edit @screen else return
  if not round.asked.has(item) {
    @refusal = :outside_round
    return
  }

  if entries.has(item) {
    @refusal = :repeated(item)
    return
  }

  entries.push(item)
  @typed.clear()
  if entries.size == round.asked.size { @grade_save_and_review() }
}

pub fn App.take_back(edit self) {
  claim if old @screen is :recite(round, before) {
    @screen is :recite(same, entries)
      and same == round
      and entries == before[..max(before.size - 1, 0)]
  }

  if edit @screen is :recite(_, entries) { _ = entries.pop() }
  @refusal = none
}

// Grades and saves the entries before they're all there. One that's still being typed counts too.
pub fn App.stop_early(edit self) {
  // Every entry is graded, unless the last is refused, and then none is lost.
  claim if old @screen is :recite(round, before) {
    spec after = with_typed(round, before, @deck().names, old @typed)
    if before.size < after.size or (old @typed).is_blank() {
      @screen is :review(grade, _) and grade.round == round and grade.entries == after
    } else {
      @screen is :recite(same, entries)
        and same == round
        and entries == before
        and @refusal is not none
    }
  }

  @add_entry()
  if @refusal is none { @grade_save_and_review() }
}

// Ends the attempt. The save comes before the review, so that no grade is seen and then lost.
fn App.grade_save_and_review(edit self) {
  claim before App.open_review(_, shown) { Course.record_and_save(_, shown) returned _ }
  claim Course.record_and_save.calls.size <= 1
  claim identical(@deck(), old @deck())
  claim if old @screen is :recite(round, entries) {
    @screen is :review(grade, _)
      and grade.round == round
      and grade.entries == entries
      and @refusal is none
  } else {
    identical(self, old self)
  }

  :recite(round, entries) = @screen else return
  grade = Grade(@deck().precedence, round, entries)
  var graded = copy @course().value
  graded.record_and_save(grade)
  replace_course_and_twins(edit @courses, @selected, graded)
  @open_review(grade)
}

// A file that's named twice is still one list, so this replaces any twin of the course too.
fn replace_course_and_twins(edit courses: [Frozen<Course>], position: Size, course: Course) {
  proved require position < courses.size
  claim identical(courses[position].deck, course.deck)

  for at in 0..courses.size {
    if at == position or courses[at].is_same_list(course) { courses[at] = Frozen.of(course) }
  }
}

// Plays the grade's animation again from its start.
pub fn App.replay(edit self) {
  claim if old @screen is :review(before, _) {
    @screen is :review(grade, _) and identical(grade, before)
  }

  if @screen is :review(grade, _) { @open_review(grade) }
}

fn App.open_review(edit self, grade: Grade) {
  proved require is_grade_for(grade, @deck().precedence)

  @go_to(:review(grade, Lineup(@deck().precedence, grade)))
}

pub fn App.animate(edit self, step: fn(edit Lineup)) {
  if edit @screen is :review(_, lineup) { step(edit lineup) }
}

pub fn App.start_drill(edit self) {
  // The questions are those for the grade that was just shown.
  claim if old @screen is :review(grade, _) {
    @screen is :drill(questions)
      and questions.waiting == cards(@deck().precedence, grade.whole_order(), grade.troublesome())
  }

  if @screen is :review(grade, _) {
    @go_to(:drill(Drill(cards(@deck().precedence, grade.whole_order(), grade.troublesome()))))
  }
}

pub fn App.submit_answer(edit self) {
  // The item that's named is judged against the first question, and what's refused isn't a miss.
  claim if old @screen is :drill(before) {
    @screen is :drill(after) and match matching.find(@deck().names, old @typed) {
      :one(item) if not (old @typed).is_blank() => if is_refused(before, @deck().precedence, item) {
        identical(after, before) and @refusal == some(:not_required(before.waiting[0].question))
      } else {
        is_answered(before, after, @deck().precedence, item)
      }
      else => identical(after, before)
    }
  }

  if @typed_item() is some(item) { @answer(item) }
}

pub fn App.give_up(edit self) {
  claim if old @screen is :drill(before) {
    @screen is :drill(after) and is_answered(before, after, @deck().precedence, none)
  }

  @answer(none)
}

fn App.answer(edit self, given: Item?) {
  deck = @deck()
  if edit @screen is :drill(questions) {
    questions.answer(deck.precedence, given) catch refused {
      @refusal = :not_required(refused.question)
      return
    }
  }

  @clear_prompt()
}

pub fn App.dismiss_verdict(edit self) {
  if edit @screen is :drill(questions) { questions.dismiss_verdict() }
}

// What to leave out of the matching. That's nothing for the answer to a question.
fn App.said(self) -> [Item] {
  if @screen is :recite(_, entries) { entries } else { [] }
}

// Returns the item that's typed. If there's text that doesn't name one, it sets the refusal.
fn App.typed_item(edit self) -> Item? {
  // A name that's typed in full is never taken for another item, or refused.
  claim every item, name in @deck().names {
    if names.key(name) == names.key(@typed) and not @typed.is_blank() { result == item }
  }

  claim match matching.find(@deck().names, @typed, @said()) {
    :one(item) if not @typed.is_blank() => result == item and @refusal is none
    else => result is none and (@refusal is none) == @typed.is_blank()
  }

  claim identical(self, App { ..old self, refusal: @refusal })

  @refusal = none
  if @typed.is_blank() { return none }
  match matching.find(@deck().names, @typed, @said()) {
    :one(item) => return item
    :several => @refusal = :ambiguous
    :nothing => @refusal = :unknown
  }

  none
}

fn App.go_to(edit self, take screen: Screen) {
  proved require belongs_to(screen, @deck().precedence)

  @screen = screen
  @clear_prompt()
}

fn App.clear_prompt(edit self) {
  @typed.clear()
  @refusal = none
}
