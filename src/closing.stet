// A closed pack's refund, and what has become of it.
import calls
import ../share/money { Money, Portion }
import ./entry { Decision, Entry }

// A payment is known by its position, so one that's removed stays in the list.
pub data Payment { amount: Portion, entry: Entry }

// An earlier build's refunds aren't tracked, since they may have been paid already.
pub data Closing { at: Moment, refund: Money, is_tracked: Bool = false, payments: List<Payment> = [] }
  where cents_out(payments) <= if is_tracked { refund.units } else { 0 }

fn cents_out(payments: [Payment]) -> i128 {
  payments.sum(it => if it.entry.status == :removed { 0 } else { i128(it.amount.units) })
}

pub const just_moved = "What's owed has just changed. Check it and try again."

pub fn Closing.owed(self) -> Money {
  if @is_tracked { @refund - Money.units(Int(cents_out(@payments))) } else { 0 }
}

pub fn Closing.questioned(self) -> Int { @payments.count(it => it.entry.status == :questioned) }
pub fn Closing.unconfirmed(self) -> Int { @payments.count(it => it.entry.status == :unconfirmed) }

// How often money has gone out or come back. Unlike what's owed, it never returns to an old value.
pub fn Closing.movements(self) -> Int {
  @payments.size + @payments.count(it => it.entry.status == :removed)
}

pub fn Closing.pay(edit self, payment: Payment) {
  if payment.amount > @owed() {
    fail calls.invalid("That's more than is still owed.", field: "amount")
  }

  // allow(slow-guard): It adds up one pack's payments.
  self = Closing { ..self, payments: @payments + [payment] }
}

pub fn Closing.decide(edit self, position: Int, decision: Decision, at: Moment) {
  proved require 0 <= position < @payments.size

  // allow(slow-guard): It adds up one pack's payments.
  @payments[position].entry.apply(:payment, decision, at)
}
