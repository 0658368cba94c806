// The rules about people's names, and about a client who is disabled.
import server/saved_state { Tx }
import ../pack { Pack }
import ../state { State }
import ./changes { inside, is_by_trainer }

pub fn apply(before: State, after: State, edit tx: Tx) {
  State { names, enabled_at, packs, .. } = after
  (user_id, is_trainer, at) = (tx.user_id, is_by_trainer(tx), tx.now)

  only_own_name = names.all_changes(before.names, (member_id, _, _) => member_id == user_id)
  tx.guard_rule("only a trainer can set someone else's name", only_own_name or is_trainer)

  kept_names = tx.keeps_rule(
    "nobody changes someone else's name, or removes it while they have a pack",
    names.all_changes(before.names, (id, was, now) => match (was, now) {
      (none, _) => true
      (_, none) => packs.count_by(it => it.client, id) == 0
      else => now == was or id == user_id
    }),
  )
  proved require kept_names

  kept_enabling = tx.keeps_rule(
    "only a trainer restarts a client's 72 hours, and that isn't undone while they have a pack",
    enabled_at.all_changes(before.enabled_at, (id, _, now) => {
      is_trainer and (now == at or (now is none and packs.count_by(it => it.client, id) == 0))
    }),
  )
  proved require kept_enabling

  is_spared = packs.all_changes(before.packs, (_, was, now) => {
    row = now else return true
    tx.members.get(row.owner)?.disabled != true
      or (was is some(earlier) and spares_disabled(inside(earlier), inside(row)))
  })

  kept_disabled = tx.keeps_rule(
    "a disabled client gets no new pack or session, and isn't held to one that's unconfirmed",
    is_spared,
  )
  proved require kept_disabled
}

// Whether a change may be made while the pack's client can't sign in.
pub fn spares_disabled(was: Pack, now: Pack) -> Bool {
  now.sessions.size == was.sessions.size
    and (was.payout is not none
      or now.payout is none
      or now.sessions.all(it => it.status != :unconfirmed))
}
