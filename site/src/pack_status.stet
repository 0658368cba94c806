// Where a pack has got to, and the badges that say so.
import ../../src/packs { Settlement, Stage, Summary }

pub fn is_open(pack: Summary) -> Bool { pack.stage is not :closed | :void }

table look_of(stage: Stage) -> (Str, Literal) {
  :questioned  => ("Questioned", "danger")
  :stopping    => ("Asked to stop", "warning")
  :used_up     => ("Used up", "primary")
  :running_low => ("Running low", "primary")
  :active      => ("Active", "success")
  :closed      => ("Closed", "")
  :void        => ("Void", "")
}

pub fn stage_label(stage: Stage) -> Str { look_of(stage).0 }

pub view StageBadge(stage: Stage) {
  (label, tone) = look_of(stage)

  <span class="badge stage {tone}">{label}</span>
}

table settlement_look(settlement: Settlement) -> (Str, Literal) {
  :untracked  => ("Closed before payments were tracked", "")
  :questioned => ("Payment questioned", "danger")
  :owed       => ("Not settled", "warning")
  :settled    => ("Settled", "success")
}

pub view SettlementBadge(pack: Summary) {
  (label, tone) = settlement_look(pack.settlement else return)

  <span class="badge settlement {tone}">{label}</span>
}
