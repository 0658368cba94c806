# Notes

## Rules that always hold

### Who may see and do what
- A visitor can only sign in, join or reset a password.
- A client sees today's prices and their own packs, and nothing about anyone else's. A trainer sees every client and every pack.
- Only a pack's client can confirm or question its sessions and payments, or ask to stop.
- Only a trainer can set prices, record a purchase, record or remove a session or a payment, move a session, or close or void a pack. Nobody is the trainer of their own pack.
- Nobody but me changes my name. Inviting someone never changes another person's name, or whose a pack is.
- While my account is disabled, I'm not sold a pack or charged a session, and no pack of mine is closed with a session that I haven't confirmed. An unused one can still be voided.
- Nothing that anyone types changes how the app's own words and amounts read.

### Prices and refunds
- My refund is what I paid, less the cheapest mix of packs and singles that covers the sessions I've used, at the prices that were in force on the day I bought the pack. It's never below zero, and never more than I paid.
- A larger pack always costs less per session.
- Prices that have been published are never rewritten, or used in another currency.
- New prices are never put in force on the day that a recorded pack was bought, unless that pack is void.
- A new pack has the same prices as the others bought that day, leaving aside void ones and those that were saved before that rule. Those keep their prices.

### Packs and sessions
- No pack of mine is ever erased. Nobody can change whose it is, its size, its prices or what was paid for it.
- Nobody can rewrite or erase a session or a payment, or what was said about it.
- I'm never charged for more sessions than my pack holds.
- I can question any session that counts while my pack is open, and any payment that counts at any time, even one that I've confirmed.

### Closing and voiding
- A pack can't be closed while one of its sessions is being questioned.
- My pack is never closed with a session that I've neither confirmed nor had 72 hours to question.
- A pack is closed with exactly the refund that was due. Its sessions and its refund never change again.
- A pack can only be voided while it's open and has no session that counts. It then offers no sessions and no refund, and never changes again.
- It can be voided even after its client has asked to stop. Otherwise a mistaken purchase could become a debt.

### Moving a session
- A move changes both packs or neither, so the session counts exactly once, even if the request is repeated.
- Where a session was moved from or to is never rewritten.
- A session is only moved if the trainer could remove it from the one pack and record it on the other.
- A session that's moved to my pack is unconfirmed, and I get a fresh 72 hours to question it.

### Paying a refund
- Closing a pack makes its refund owed. Nothing is owed on one that was closed before payments were tracked, and it takes no payments.
- Each tracked refund equals its payments that aren't removed, plus what went toward packs that aren't void, plus what's still owed, which is never below zero.
- My refund only goes toward a new pack of mine, as part of what was paid for it. Only voiding that pack undoes this, and the amount is then owed again where it came from.
- A repeated or out-of-date request never pays twice.

## Other rules

### Accounts
- Names needn't be unique. Only a trainer is shown addresses, on People, in the client picker and in the move form.
- An address is one account, whatever its capitals, and can't be corrected. Inviting one that's already invited sends a new link if the name is exactly the same. Under any other name it's refused, even if that invitation has expired or is disabled, and the trainer is told who is invited there. Nothing is then mailed, and the earlier link still works if it did before.
- An invitation can't be withdrawn from someone who has a pack, even a void one. The trainer is told to disable them.

### A disabled client
- They can be paid, and a session can be moved off their pack. They aren't mailed, then or later.
- Enabling them starts the 72 hours afresh for their unconfirmed sessions, however old.
- Someone who is invited and hasn't yet accepted counts as enabled. Disabling their invitation ends its link, and enabling it doesn't bring that back.

### Prices and purchases
- A price list has a single session and up to seven packs, of up to 100 sessions. A larger pack has to cost more in total, which catches a dropped zero.
- Prices last until the next ones start. Of two lists that start on one day, the one that was published later is in force.
- When a purchase is in the way of new prices, the trainer is told its day, and that they can start after it. If several are, she's told the last.
- There's one currency, which can't be changed while there's a pack that isn't void. Changing it retires all the earlier prices, which are then neither shown nor sold.
- A trainer can record that less than the list price was paid, but not more. Used sessions are still priced from the list.
- The cheapest mix may cover more sessions than were used, as when a 5-pack costs less than four singles. Each pack is refunded by itself.

### Dates and text
- Nothing can be dated in the future, and a session or a payment can't be dated before its pack was bought. A payment can be dated before the pack was closed.
- The server has no time zone, so it takes any date that has begun somewhere on Earth, and shows everyone the list that starts last as today's prices.
- A note has up to 120 characters, and a message up to 500.
- A name, an address, a note or a message can be in any script, and reads in the direction of its first letter. It's saved as it was typed, and shown without any of Unicode's direction overrides, embeddings or isolates. Someone whose name is nothing but those sees it as "Unnamed".

### Questions about a session or a payment
- One that's questioned counts until it's removed, and for a session the page also shows the refund without it. A trainer can remove even one that's confirmed. It then stays on the page, struck out, and can't be brought back.
- Only the side that gives way ends a question: the client by confirming, or the trainer by removing or moving. Until then it keeps a pack from being closed or settled, however old it is.
- Each side can write up to 20 messages about one session or payment. After that, a client who has confirmed it can question it again without one. Trainers speak as one, so each sees any trainer's messages as "You".
- Both sides are told whose turn it is on a pack. It's the trainer's if any open question has no answer since the client last asked or wrote. Asking without a message counts, and where an earlier build didn't save whether that came before her answer, it's her turn.

### Moves
- The trainer picks from a list of the other open packs, which has the same client's first and leaves out her own. It shows their clients' names and addresses, sizes, days bought and sessions left. Typing finds a row by name or address, and what she reads before moving has both.
- A session's messages stay on the old pack. Its day and note go with it, and if that's to another client, the trainer is told first that they'll see the note. It can be moved again, even back.
- Each end says where the other is, with a link for a reader who may see that pack. Between two clients, neither is told whose the other pack is.

### Stopping, closing and voiding
- Asking to stop only tells the trainer. The refund is fixed when she closes the pack.
- She can close a pack whose client hasn't asked to stop, since people also ask in person. If sessions are left, she's first told how many the client gives up, and if they haven't asked, that too.
- A session's 72 hours run from when it was recorded, whatever its date, and whether or not the client has asked to stop. One that was saved before the app kept that time counts as old enough.
- While a pack waits, both sides see how many sessions hold it up, and when the wait ends. The page goes by the device's clock, and the server's decides.
- A void pack shows when it was voided, what was paid in its own currency, and its sessions and messages. It adds to no total, and needs nobody's attention.

### Payments and transfers
- A payment is above zero and at most what's still owed. If it's removed, its amount is owed again.
- A closed pack is settled when nothing is owed and no payment is questioned, even if one is unconfirmed. Until then it needs the trainer's attention, whoever's turn it is.
- A purchase takes nothing from a refund unless the trainer says so, and then no more than is owed or than its amount paid. That's drawn from the pack that closed earliest, and then the next. The new pack's refund starts from the whole amount paid.
- Such a transfer can't be questioned or removed by itself. If the new pack is voided, it stays on both packs, struck out.

### Screens that are out of date
- A late or out-of-date request never undoes a newer question or request to stop, and never closes or voids a pack whose figures or status have changed.
- A move is refused if the session has changed since the trainer's screen was drawn. It's also refused if a session has been added to the new pack since she picked that pack, even if there's still room.
- A payment, or a purchase that draws on a refund, is refused if anything has been paid, drawn or put back since her screen was drawn. She can check it and send it again.

### What the pages show
- The trainer's first page has the total that's owed on closed packs, apart from the refunds on open ones. If she has a pack of her own, it's in her totals, and she checks her payments on its page.
- A client who has a closed pack sees their own total, and under one heading their payments that are unconfirmed or questioned.
- The punch card only ticks a session that's confirmed, even once the pack is closed.
- A search in Open packs or People lists just the rows whose columns show each word that's typed, whole or in part, whatever its capitals or accents. Buttons and avatars don't count. A column sorts by what it stands for, so amounts and dates go in order.

### Mail
- A client is mailed when a session is recorded, a payment is recorded or removed, a question is answered or their pack is closed or voided. No mail has an amount.
- A move is mailed only as a session that's recorded on the new pack. A purchase is mailed only if it draws on their refunds, once, with a link to the new pack.
- Trainers are mailed about each question and each request to stop, up to ten of each for one pack in 24 hours. Questions about its sessions and its payments share those ten. Any more are still saved and shown.
