// A closed pack's refund, and what has become of it.
import calls
import ../share/money { Money, Portion }
import ./entry { Decision, Entry }

// A payment is known by its position, so one that's removed stays in the list.
pub data Payment { amount: Portion, entry: Entry }

// What went toward a new pack. It's owed again if that pack is void.
pub data Transfer { amount: Portion, is_void: Bool = false }

// An earlier build's refunds aren't tracked, since they may have been paid already.
pub data Closing {
  at: Moment,
  refund: Money,
  is_tracked: Bool = false,
  payments: List<Payment> = [],
  transfers: Map<Text, Transfer> = Map(),  // by the new pack's id
} where cents_out(payments, transfers) <= if is_tracked { refund.units } else { 0 }

fn cents_out(payments: [Payment], transfers: Map<Text, Transfer>) -> i128 {
  payments.sum(it => if it.entry.status == :removed { 0 } else { i128(it.amount.units) })
    + transfers.values().sum(it => if it.is_void { 0 } else { i128(it.amount.units) })
}

pub const just_moved = "What's owed has just changed. Check it and try again."

pub fn Closing.owed(self) -> Money {
  if @is_tracked { @refund - Money.units(Int(cents_out(@payments, @transfers))) } else { 0 }
}

pub fn Closing.questioned(self) -> Int { @payments.count(it => it.entry.status == :questioned) }
pub fn Closing.unconfirmed(self) -> Int { @payments.count(it => it.entry.status == :unconfirmed) }

// How often money has gone out or come back. Unlike what's owed, it never returns to an old value.
pub fn Closing.movements(self) -> Int {
  came_back = @payments.count(it => it.entry.status == :removed) + @transfers.count((_, it) => it.is_void)
  @payments.size + @transfers.size + came_back
}

pub fn Closing.pay(edit self, payment: Payment) {
  if payment.amount > @owed() {
    fail calls.invalid("That's more than is still owed.", field: "amount")
  }

  // allow(slow-guard): It adds up one pack's payments.
  self = Closing { ..self, payments: @payments + [payment] }
}

pub fn Closing.decide(edit self, position: Int, decision: Decision, at: Moment) {
  proved require 0 <= position < @payments.size

  // allow(slow-guard): It adds up one pack's payments.
  @payments[position].entry.apply(:payment, decision, at)
}

// Adds a transfer, or strikes one out.
pub fn Closing.set_transfer(edit self, pack_id: Text, transfer: Transfer) {
  fits = if transfer.is_void {
    @transfers.get(pack_id) == Transfer { amount: transfer.amount }
  } else {
    not @transfers.has(pack_id) and transfer.amount <= @owed()
  }

  if not fits { panic("a pack draws once on what's owed, and voiding it gives just that back") }

  // allow(slow-guard): It adds up one pack's payments.
  @transfers[pack_id] = transfer
}
