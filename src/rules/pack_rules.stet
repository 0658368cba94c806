// The rules about who may add or change a pack, and about its sessions.
import server/saved_state { Tx }
import ../pack { Pack }
import ../roles { Role }
import ../state { State }
import ./changes { all_edits, inside, is_by_trainer }
import ./entry_rules

pub fn apply(before: State, after: State, edit tx: Tx) {
  State { packs, .. } = after
  (user_id, is_trainer, at) = (tx.user_id, is_by_trainer(tx), tx.now)

  kept_packs = tx.keeps_rule(
    "no pack is ever erased",
    packs.all_changes(before.packs, (_, _, now) => now is not none),
  )
  proved require kept_packs

  kept_sales = tx.keeps_rule(
    "only a trainer adds a pack, which is unused and isn't her own",
    packs.all_changes(before.packs, (_, was, now) => match (was, now) {
      (none, some(row)) => is_trainer and row.owner != user_id and is_untouched(inside(row))
      else => true
    }),
  )
  proved require kept_sales

  kept_purchase = tx.keeps_rule(
    "nobody changes whose a pack is, or its purchase",
    all_edits(before, after, (was, now) => {
      now.owner == was.owner and inside(now).purchase == inside(was).purchase
    }),
  )
  proved require kept_purchase

  kept_history = tx.keeps_rule(
    "nobody rewrites a session, or what was said about it",
    all_edits(before, after, (was, now) => keeps_history(inside(was), inside(now))),
  )
  proved require kept_history

  kept_recording_times = tx.keeps_rule(
    "a new session has the time at which it was recorded",
    all_edits(before, after, (was, now) => times_new_sessions(inside(was), inside(now), at)),
  )
  proved require kept_recording_times

  kept_strangers_out = tx.keeps_rule(
    "only its client or a trainer changes a pack",
    packs.all_old_rows(before.packs, was => was.owner == user_id or is_trainer),
  )
  proved require kept_strangers_out

  kept_sides = tx.keeps_rule(
    "each side of a pack changes only its own part",
    all_edits(before, after, (was, now) => {
      side: Role = if was.owner == user_id { :client } else { :trainer }
      is_part_of(side, inside(was), inside(now))
    }),
  )
  proved require kept_sides
}

pub fn is_open(pack: Pack) -> Bool { pack.payout is none and pack.voiding is none }

pub fn is_untouched(pack: Pack) -> Bool {
  pack.sessions.is_empty() and not pack.is_stop_requested and is_open(pack)
}

// Sessions and messages are only ever added at the end.
pub fn keeps_history(was: Pack, now: Pack) -> Bool {
  was.sessions.size <= now.sessions.size
    and every i in 0..was.sessions.size { entry_rules.continues(was.sessions[i], now.sessions[i]) }
}

pub fn times_new_sessions(was: Pack, now: Pack, at: Moment) -> Bool {
  every i in was.sessions.size..now.sessions.size { now.sessions[i].recorded_at == at }
}

// Whether all that has changed is for `side` to change.
pub fn is_part_of(side: Role, was: Pack, now: Pack) -> Bool {
  leaves_the_rest = match side {
    :client => now.sessions.size == was.sessions.size
      and (now.payout is none) == (was.payout is none)
      and now.voiding == was.voiding
    :trainer => now.is_stop_requested == was.is_stop_requested
  }

  leaves_the_rest and every i in 0..now.sessions.size {
    if i < was.sessions.size {
      entry_rules.is_step_by(side, was.sessions[i], now.sessions[i])
    } else {
      now.sessions[i].status == :unconfirmed and now.sessions[i].messages.is_empty()
    }
  }
}
