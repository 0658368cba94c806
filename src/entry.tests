import ../share/sample_prices { day }

const at = Moment.epoch()

fn with_status(status: Status) -> Entry { Entry { day: day("2027-02-02"), note: "", status } }

test "a question stays open until the client confirms, whatever the trainer answers" {
  var disputed = with_status(each(:unconfirmed, :confirmed))
  disputed.question(:session, "I was away.", at)
  disputed.answer(:session, "You weren't.", at)
  expect disputed.status is :questioned
  disputed.confirm(:session)
  expect disputed.status is :confirmed and disputed.messages.size == 2
  expect disputed.answer(:session, "Thanks.", at) fails _
}

test "a removed session can't be brought back" {
  var removed = with_status(:removed)
  expect removed.confirm(:session) fails _
  expect removed.question(:session, "Why?", at) fails _
}

test "a trainer who has used up her messages hasn't used up her client's" {
  var disputed = with_status(:questioned)
  for _ in 0..20 { disputed.answer(:session, "Please confirm.", at) }
  expect disputed.answer(:session, "Please confirm.", at) fails _
  disputed.question(:session, "No.", at)
}

test "a client's question outlasts their messages, and can be reopened without one" {
  var disputed = with_status(:unconfirmed)
  for _ in 0..20 { disputed.question(:session, "I was away.", at) }
  expect disputed.question(:session, "I was away.", at) fails _
  expect disputed.status is :questioned
  disputed.confirm(:session)
  expect disputed.question(:session, "No, I was away.", at) fails e
    and e.message == "You can't write more than 20 messages about one session."
  disputed.question(:session, none, at)
  expect disputed.status is :questioned and disputed.messages.size == 20
}

test "a question awaits an answer until the trainer writes, and again once the client asks" {
  var disputed = with_status(:confirmed)
  expect not disputed.awaits_answer()
  for _ in 0..2 {
    disputed.question(:session, each<MessageText?>(some("I was away."), none), at)
    expect disputed.awaits_answer()
    disputed.answer(:session, "You weren't.", at)
    expect not disputed.awaits_answer()
  }
}

test "a question that an earlier build saved awaits an answer unless it's sure to have had one" {
  var disputed = with_status(:confirmed)
  disputed.question(:session, "I was away.", at)
  expect Entry { ..disputed, is_answered: none }.awaits_answer()
  disputed.answer(:session, "You weren't.", at)
  expect not Entry { ..disputed, is_answered: none }.awaits_answer()
  disputed.question(:session, each<MessageText?>(some("I was."), none), at)
  expect Entry { ..disputed, is_answered: none }.awaits_answer()
}
