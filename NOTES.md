# Notes

## Open questions
Each has the answer that the app gives today.

- **Can a pack be voided after its client has asked to stop?** Yes, once its sessions are removed, and it then offers no refund. The client sees that and is mailed, but can't object in the app. Such a pack could instead have to be closed, which refunds all that was paid.
- **Can a disabled client's pack be voided?** Yes. Like any mail to a disabled account, that one isn't sent, so they only find out if they're enabled and look. Voiding could instead wait until they're enabled.

## Rules that always hold

### Who may see and do what
- A visitor can only sign in, join or reset a password.
- A client sees today's prices and their own packs, and nothing about anyone else's.
- Only a pack's client can confirm or question its sessions, or ask to stop.
- A trainer sees every client and every pack.
- Only a trainer can set prices, record a purchase, record or remove a session, or close or void a pack.
- Nobody is the trainer of their own pack.

### Money
- My refund is what I paid, less the cheapest mix of packs and singles that covers the sessions I've used.
- My refund is never below zero, and never more than I paid.
- My refund uses the prices that were in force on the day I bought the pack.
- Nobody can change whose a pack is, its size, its prices or what was paid for it.
- A larger pack always costs less per session.
- Prices that have been published are never rewritten, or used in another currency.
- New prices are never put in force on the day that a recorded pack was bought, unless that pack is void.
- A new pack has the same prices as the others bought that day, leaving aside void ones and those that were saved before that rule. Those keep their prices.

### Sessions and closing
- I'm never charged for more sessions than my pack holds.
- While my pack is open, I can question any session that counts, even one that I've confirmed.
- A pack can't be closed while one of its sessions is being questioned.
- My pack is never closed with a session that I've neither confirmed nor had 72 hours to question.
- While my account is disabled, I'm not sold a pack or charged a session, and no pack of mine is closed with a session that I haven't confirmed.
- A pack is closed with exactly the refund that was due, and never changes again.
- Nobody can rewrite a session, or what was said about it.
- No pack of mine is ever erased, nor what I paid or said.
- A pack can only be voided while it's open and has no session that counts. It then offers no sessions and no refund, and never changes again.

## Other rules
- The cheapest mix may cover more sessions than were used, as when a 5-pack costs less than four singles. Each pack is refunded by itself.
- A price list has a single session and up to seven packs, of up to 100 sessions. A larger pack has to cost more in total, which catches a dropped zero.
- Prices last until the next ones start. They can be backdated over days with no recorded purchase, since a trainer may change them at the gym first, or bring in old packs. Of two lists that start on one day, the one that was published later is in force.
- When a purchase is in the way of new prices, the trainer is told its day, and that they can start after it. If several are, she's told the last.
- A trainer can record that less than the list price was paid, but not more. Used sessions are still priced from the list.
- Nothing can be dated in the future, and a session can't be dated before its pack was bought. The server has no time zone, so it takes any date that has begun somewhere on Earth, and shows everyone the list that starts last as today's prices.
- There's one currency, which can't be changed while there's a pack that isn't void. Changing it retires all the earlier prices, which are then neither shown nor sold.
- A questioned session counts until it's removed, and the page also shows the refund without it.
- Only the side that gives way ends a question: the client by confirming the session, or the trainer by removing it. Until then it blocks closing, however old it is.
- Names needn't be unique, and only People and the client picker show an address. Trainers speak as one, so each sees any trainer's messages as "You".
- Each side can write up to 20 messages about one session. After that, a client's question goes without one.
- A removed session stays on the page, struck out, and can't be brought back.
- A void pack stays on both sides' pages, marked, with when it was voided, what was paid, and its sessions and messages. It adds to no total, and needs nobody's attention. It holds up no change of prices or currency, and goes on showing its own currency.
- An invitation can't be withdrawn from someone who has a pack, even a void one. The trainer is told to disable them.
- A late or out-of-date request never undoes a newer question or request to stop, or voids a pack whose figures or status have changed.
- A session's 72 hours run from when it was recorded, whatever its date, and whether or not the client has asked to stop. One that was saved before the app kept that time counts as old enough.
- While a pack waits, both sides see how many sessions hold it up, and when the wait ends. The page goes by the device's clock, and the server's decides.
- Enabling a disabled client starts the 72 hours afresh for their unconfirmed sessions, however old. Someone who is invited and hasn't yet accepted is treated like any enabled client.
- Asking to stop only tells the trainer. The refund is settled when she closes the pack, and she pays it outside the app.
- A client is mailed when a session is recorded, a question is answered or their pack is closed or voided. No mail has an amount. Trainers are mailed about each question and each request to stop, up to ten of each for one pack in 24 hours. Any more are still saved and shown.
