// How a saved pack may change. State.rules applies these to every write. They don't use Pack's
// methods, so that a mistake in one of those isn't in its rule too.
import ../share/money { Currency }
import ../share/refund
import ./payout { Payout }
import ./pack { Pack, Purchase, Voiding }
import ./roles { Role }
import ./entry { Entry, Status }

pub fn is_open(pack: Pack) -> Bool { pack.payout is none and pack.voiding is none }

pub fn is_untouched(pack: Pack) -> Bool {
  pack.sessions.is_empty() and not pack.is_stop_requested and is_open(pack)
}

pub fn draws_fit(purchase: Purchase) -> Bool {
  purchase.draws.values().sum(it => i128(it.units)) <= purchase.paid.units
}

pub fn is_fair_if_void(pack: Pack, at: Moment, currency: Currency) -> Bool {
  voiding = pack.voiding else return true
  voiding == Voiding { at, currency }
    and pack.payout is none
    and pack.sessions.all(it => it.status == :removed)
}

pub fn is_open_or_unquestioned(pack: Pack) -> Bool {
  pack.payout is none or pack.sessions.all(it => it.status != :questioned)
}

// The hours are written out, so that they don't follow the code's.
pub fn is_open_or_checked(pack: Pack, enabled_at: Moment?, at: Moment) -> Bool {
  pack.payout is none or pack.sessions.all(it => {
    it.status != :unconfirmed
      or (is_72_hours_past(it.recorded_at, at) and is_72_hours_past(enabled_at, at))
  })
}

fn is_72_hours_past(start: Moment?, at: Moment) -> Bool {
  if start is some(moment) { moment + 72h <= at } else { true }
}

// Whether a change may be made while the pack's client can't sign in.
pub fn spares_disabled(was: Pack, now: Pack) -> Bool {
  now.sessions.size == was.sessions.size
    and (was.payout is not none
      or now.payout is none
      or now.sessions.all(it => it.status != :unconfirmed))
}

pub fn is_open_or_refunded(pack: Pack) -> Bool {
  payout = pack.payout else return true
  used = pack.sessions.count(it => it.status != :removed)
  due = refund.due(pack.purchase.prices, pack.purchase.paid, used)
  payout == Payout { at: payout.at, refund: due, is_tracked: true, payments: [], transfers: Map() }
}

// Sessions and messages are only ever added at the end.
pub fn keeps_history(was: Pack, now: Pack) -> Bool {
  was.sessions.size <= now.sessions.size
    and every i in 0..was.sessions.size { continues(was.sessions[i], now.sessions[i]) }
}

pub fn times_new_sessions(was: Pack, now: Pack, at: Moment) -> Bool {
  every i in was.sessions.size..now.sessions.size { now.sessions[i].recorded_at == at }
}

pub fn moves_nothing(was: Pack, now: Pack) -> Bool {
  every i in 0..now.sessions.size {
    if i < was.sessions.size {
      now.sessions[i].moved_from == was.sessions[i].moved_from
        and now.sessions[i].moved_to == was.sessions[i].moved_to
    } else {
      now.sessions[i].moved_from is none and now.sessions[i].moved_to is none
    }
  }
}

pub fn continues(was: Entry, now: Entry) -> Bool {
  now.day == was.day
    and now.note == was.note
    and now.recorded_at == was.recorded_at
    and (was.status != :removed or now.status == :removed)
    and was.messages.size <= now.messages.size
    and every i in 0..was.messages.size { now.messages[i] == was.messages[i] }
}

// Whether all that has changed is for `side` to change.
pub fn is_part_of(side: Role, was: Pack, now: Pack) -> Bool {
  leaves_the_rest = match side {
    :client => now.sessions.size == was.sessions.size
      and (now.payout is none) == (was.payout is none)
      and now.voiding == was.voiding
    :trainer => now.is_stop_requested == was.is_stop_requested
  }

  leaves_the_rest and every i in 0..now.sessions.size {
    if i < was.sessions.size {
      is_step_by(side, was.sessions[i], now.sessions[i])
    } else {
      now.sessions[i].status == :unconfirmed and now.sessions[i].messages.is_empty()
    }
  }
}

// Messages are only ever added, so if the other side has as many as before, none was forged.
pub fn is_step_by(side: Role, was: Entry, now: Entry) -> Bool {
  (now.status == was.status or may_set(side, now.status))
    and now.messages.count(it => it.author != side) == was.messages.count(it => it.author != side)
}

table may_set(side: Role, status: Status) -> Bool {
  :client  | :confirmed or :questioned => true
  :trainer | :removed                  => true
  _        | _                         => false
}
