// A closed pack's refund, and what has become of it.
import calls
import ../share/money { Money, Portion }
import ./entry { Decision, Entry }
import ./rules/payout_rules

// A payment is known by its position, so one that's removed stays in the list.
pub data Payment { amount: Portion, entry: Entry }

// What went toward a new pack. It's owed again if that pack is void.
pub data Transfer { amount: Portion, is_void: Bool = false }

// `at` is when the pack was closed. An earlier build's refunds aren't tracked, since they may have
// been paid already.
pub data Payout {
  at: Moment,
  refund: Money,
  is_tracked: Bool = false,
  payments: List<Payment> = [],
  transfers: Map<Text, Transfer> = Map(),  // by the new pack's id
} where cents_out(payments, transfers) <= if is_tracked { refund.units } else { 0 }

fn cents_out(payments: [Payment], transfers: Map<Text, Transfer>) -> i128 {
  payments.sum(it => if it.entry.status == :removed { 0 } else { i128(it.amount.units) })
    + transfers.values().sum(it => if it.is_void { 0 } else { i128(it.amount.units) })
}

pub const just_changed = "What's owed has just changed. Check it and try again."

// The claims add these up for themselves, so that they don't rely on `cents_out`.
pub spec fn Payout.leaves_owed(self, owed: Money) -> Bool {
  paid = @payments.sum(it => if it.entry.status != :removed { it.amount.units } else { 0 })
  transferred = @transfers.values().sum(it => if not it.is_void { it.amount.units } else { 0 })
  owed >= 0
    and if @is_tracked { @refund.units == paid + transferred + owed.units } else { owed == 0 }
}

pub fn Payout.owed(self) -> Money {
  claim @leaves_owed(result)

  if @is_tracked { @refund - Money.units(Int(cents_out(@payments, @transfers))) } else { 0 }
}

pub fn Payout.questioned(self) -> Int { @payments.count(it => it.entry.status == :questioned) }
pub fn Payout.unconfirmed(self) -> Int { @payments.count(it => it.entry.status == :unconfirmed) }

// How often money has gone out or come back. Unlike what's owed, it never returns to an old value.
pub fn Payout.changes(self) -> Int {
  came_back =
    @payments.count(it => it.entry.status == :removed) + @transfers.count((_, it) => it.is_void)
  @payments.size + @transfers.size + came_back
}

pub spec fn Payout.differs_only_in_payments(self, was: Payout) -> Bool {
  (@at, @refund, @is_tracked) == (was.at, was.refund, was.is_tracked)
    and identical(@transfers, was.transfers)
}

pub fn Payout.pay(edit self, payment: Payment) {
  claim succeeds == (payment.amount <= old @owed())
  claim if succeeds {
    @differs_only_in_payments(old self) and @payments == old @payments + [payment]
  }

  claim if succeeds and payment.entry.status == :unconfirmed and payment.entry.messages.is_empty() {
    payout_rules.keeps_payments(old self, self)
      and payout_rules.is_part_of(:trainer, old self, self)
  }

  if payment.amount > @owed() {
    fail calls.invalid("That's more than is still owed.", field: "amount")
  }

  // allow(slow-guard): It adds up one pack's payments.
  self = Payout { ..self, payments: @payments + [payment] }
}

// Whether `decision` has taken hold on that payment, and nothing else has changed.
pub spec fn Payout.follows(
  self,
  was: Payout,
  position: Int,
  decision: Decision,
  at: Moment,
) -> Bool {
  @differs_only_in_payments(was)
    and @payments.size == was.payments.size
    and 0 <= position < @payments.size
    and @payments[position].entry.follows(was.payments[position].entry, decision, at)
    and every i in 0..@payments.size { i == position or @payments[i] == was.payments[i] }
}

pub fn Payout.decide(edit self, position: Int, decision: Decision, at: Moment) {
  proved require 0 <= position < @payments.size

  claim succeeds == (old @payments)[position].entry.allows(decision)
  claim if succeeds { @follows(old self, position, decision, at) }
  claim if succeeds {
    payout_rules.keeps_payments(old self, self)
      and payout_rules.is_part_of(decision.side(), old self, self)
  }

  // allow(slow-guard): It adds up one pack's payments.
  @payments[position].entry.apply(:payment, decision, at)
}

pub spec fn Payout.has_set(self, was: Payout, pack_id: Text, transfer: Transfer) -> Bool {
  identical(self, Payout { ..was, transfers: @transfers })
    and was.transfers.has(pack_id) == transfer.is_void
    and every id: Text {
      identical(
        @transfers.get(id),
        if id == pack_id { some(transfer) } else { was.transfers.get(id) },
      )
    }
}

// Adds a transfer, or strikes one out.
pub fn Payout.set_transfer(edit self, pack_id: Text, transfer: Transfer) {
  claim @has_set(old self, pack_id, transfer)

  fits = if transfer.is_void {
    @transfers.get(pack_id) == Transfer { amount: transfer.amount }
  } else {
    not @transfers.has(pack_id) and transfer.amount <= @owed()
  }

  if not fits {
    panic("a pack draws once on what's owed, and voiding it gives just that back")
  }

  // allow(slow-guard): It adds up one pack's payments.
  @transfers[pack_id] = transfer
}
