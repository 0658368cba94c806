// A closed pack's refund, and what has become of it.
import ../share/money { Money }

pub type Settlement = untracked | owed | settled

// An earlier build's refunds aren't tracked, since they may have been paid already.
pub data Closing { at: Moment, refund: Money, is_tracked: Bool = false }

pub fn Closing.owed(self) -> Money {
  if @is_tracked { @refund } else { 0 }
}

pub fn Closing.settlement(self) -> Settlement {
  if not @is_tracked { return :untracked }
  if @owed() > 0 { :owed } else { :settled }
}
