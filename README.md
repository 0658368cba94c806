# Session Packs

A personal trainer's portal for prepaid sessions. She sets her prices, and records each purchase and each session. Her clients confirm or question those, and always see how many they have left and what they'd get back by stopping today, with the sum written out.

Say that a session costs $60, five cost $270 and ten cost $480. Someone who stops a 10-pack after seven is charged for a 5-pack and two singles, and gets $90 back.

A pack can't be closed until its client has confirmed each session, or had 72 hours to question it. The trainer is first told how many sessions they give up, and if they haven't asked to stop. A pack that was recorded by mistake is voided, and stays on both sides' pages.

A session that was put on the wrong pack can be moved to any other open one. It's struck out on the first and unconfirmed on the second, and each links to the other. If that's someone else's, a client is only told so.

A closed pack's refund is owed until the trainer has recorded paying it, or has put it toward the client's next pack. The client confirms or questions each payment. A pack that was closed before payments were tracked is marked so, and nothing is owed on it.

## Starting it

    ADMIN_EMAIL=you@example.com ADMIN_PASSWORD=a-long-password stet run --watch

Open http://127.0.0.1:8081, and sign in with those as the trainer. Clients join there, or you invite them, each at an address of their own. Until you set up mail, each email is printed instead. The server also starts with no settings, but then it has no trainer. A trainer can make another, and they can demote or disable each other.

`stet prove` checks the proofs, and `stet test --scripts` runs the tests. The tests and `--watch` need Node 22.15 or later, and two tests of layout need Chromium.

## Its limits
- The app moves no money. The trainer pays each refund herself, and records that.
- Prices can be backdated over any days with no recorded purchase, since a trainer may change them at the gym first, or bring in old packs. So a purchase that's recorded late can get prices that the app never showed its client.
- Prices from before a change of currency by a build older than 9a5a858 are still sold, in the new currency.
- After 20 messages about one session or payment, a client's Reply is refused, and their question stays open.
- A trainer can end a question by removing or moving the session, and then record it again or move it back, with a fresh 72 hours.
- The 72 hours run even if the mail is lost, the server is down or the client hasn't accepted their invitation.
- An unused pack can be voided after a request to stop, and its client can't question that.
- Open packs and the session and payment forms show only a name, so reach clients who share one through People.
- Whatever is in a client's own pack isn't secret from them. A trainer can write about someone else there, or move someone else's session there with its day and note.
- Stet's own notice about unsaved typing quotes it back as it was typed, so a direction control there can move the closing quotation mark.
- Stet's pages are experimental, and `stet doc KNOWN.pages` lists their known bugs.

## Reading it
NOTES.md has the rules in plain words.

- share/ works out prices and refunds, for both the server and the page. Start at refund.stet. typed.stet keeps a name or a note from reordering the words around it.
- src/ is the server. state.stet has the data, rules/ has the rules for every write, access.stet says who may see and do what, and privacy.stet proves that no reply gives more away. payout.stet has what's owed on a closed pack, and moves.stet moves a session.
- src/old_data/ is a small store that an earlier build saved, for the tests.
- site/ is the page, which starts in site/src/app.stet.

## What's proved
A session or a payment *counts* until it's removed or moved. A *transfer* is a part of a refund that went toward a new pack. A refund is *tracked* unless its pack was closed before the app kept payments.

For any prices, amount paid and number of sessions:
- The refund is the amount paid, less the cheapest mix of packs and singles that covers the sessions, or else zero. No other mix is cheaper.
- It's never below zero or above what was paid, and another session never raises it. Nobody is charged more than for as many singles.
- Of any two packs in a price list, the larger costs more in total and less per session. A new list passes the check on its prices just if that's so, and it has a single session and up to seven packs.

For every change that the server can save:
- A pack never has more sessions that count than its size.
- A pack isn't closed while one of its sessions is being questioned.
- A pack isn't closed with an unconfirmed session until 72 hours after that was recorded, and 72 hours after the time that's saved for its client's last enabling. A session that an earlier build saved with no time counts as old enough.
- A pack is closed with exactly the refund above, all of which is owed. After that, only its payments, its transfers and its count of mails change.
- The payments that count and the transfers that aren't struck out never come to more than their refund. A refund that isn't tracked gets neither, and never becomes tracked.
- A transfer is only made along with a new pack for the same client, and both packs record the same amount. A pack's transfers come to no more than was paid for it. Voiding that pack strikes them out, and nothing else does.
- A session is only marked as moved if it counted, and the same change strikes it out and adds it to another open pack. There it's unconfirmed, with the same day and note. Each end names the other, and that's never rewritten.
- A disabled client gets no new pack or session, and their pack isn't closed with a session that's unconfirmed.
- A pack is only voided while it's open and has no session that counts. It's saved with that time and its currency, and then never changes.
- A new pack has the prices that were in force on the day it was bought. Those are the last to have started by then, or of several that started together, the last to be published.
- New prices never change which list is in force on the day that a pack was bought, unless that pack is void.
- The currency only changes while there are no packs but void ones, and no earlier prices are left in use.
- Nobody changes whose a pack is, its size, its prices or what was paid. Nobody rewrites published prices, a session's day, note or time, a payment's amount, day or note, or a message.
- Nobody changes someone else's name, even by inviting their address, or removes it while they have a pack.
- No pack, session, payment or transfer is erased, and a session or a payment that's removed stays removed.
- Only a pack's client confirms or questions its sessions and payments, or asks to stop.
- Only a trainer sets prices. Only she adds, closes or voids a pack, records or removes a session or a payment, or moves a session, and never for a pack of her own.

For each request that changes something:
- A sale is saved with the client, day, size and amount that were sent, and takes just the amount that was asked for from refunds. A price list is saved with the prices, day and currency that were sent.
- Recording a session or a payment adds just that one, with its day, its note and any amount. Confirming, questioning, answering or removing one changes the one that was named, and no other.
- A payment is only recorded if the request has the pack's current count of payments, transfers and their reversals. Working out that count is only tested.
- A move takes the session that was named to the pack that was named, where its 72 hours start again. One pack then has one fewer that counts, and the other one more. Its messages stay behind, and no other session or pack changes.
- A session that's struck out is never moved, so a repeated request can't move it twice.
- A pack is only closed if the trainer's page sent its right refund, its sessions left, and whether its client has asked to stop. That her question says those is only tested.
- Voiding marks the pack that was named. A sale or a voiding changes no other pack, except for the transfers of those that it draws on.
- When a trainer enables a disabled client, the time is saved. Enabling one who isn't disabled leaves it as it was.
- A client's question is accepted if it's about a payment that counts, or a session that counts in an open pack, and their page sends that back just as it's saved. Once they've written 20 messages about it, the question has to come without one.
- A question makes it the trainer's turn on that session or payment, and an answer the client's.

For what the server sends to the page:
- A client's list has each of their packs once, and no others. A trainer's has everyone's. A pack's lists of sessions and payments have them all.
- Each pack has the right number of sessions used, left, unconfirmed and questioned, and the time at which each unconfirmed session's 72 hours end. It's the trainer's turn if any of its questions is waiting for her.
- An open pack has the refund above, and a closed one the refund that it was closed with. A void pack is marked, with its time and its own currency, and has no sessions left and no refund.
- A tracked refund equals its payments that count, plus its transfers that aren't struck out, plus what's still owed, which is never below zero. It's called settled just if nothing is owed and no payment is questioned. Nothing is owed on any other pack.
- A moved session comes with the other pack's id, size and day just if the reader may see that pack. Otherwise they're only told that there is one.
- A client gets the same reply or refusal whatever other people's names and packs are, and whether or not they have any. That's for the requests in src/privacy.stet, where a new one has to be added by hand.

### Where the proofs stop
- They're about the server. Nothing is proved about the page, neither what it shows nor that its forms send what was picked and typed.
- They don't say that a client agreed to a session, or saw it.
- They trust Stet's store, clock and sign-in, and its record of who is disabled. They trust it to keep clients off the routes for `Staff`, and to carry requests and replies. The store can still refuse a change, as when the disk is full.
- They're about calls that return. No index, sum or limit in the server's own code can panic, and nor can working out a refund. `account.me` panics on purpose if an account has no name, and so does a sale or a voiding that finds two saved packs at odds about a transfer.
- They cover this build's changes, and not rows that another build saved. The rules for changes are also checked on every write.
- The privacy proof leaves out timing, mail, when a page is told to refresh, joining, signing in and passwords, and questioning a session without a message. A request that it doesn't list can still only look inside a pack through one function, which opens it just for its client or a trainer.

## What's only checked at run time
- That only a trainer can add or remove someone else's name.

## What's only tested
- The page: its forms, figures, totals, receipt, chart and lists, and the wait before closing.
- That the move form tells clients apart by their addresses, and that a search lists just the rows that show its words. Both are tried on generated input.
- That nothing anyone types reorders the app's words. A tour of the screens and dialogs is read with generated names, notes and messages.
- That inviting an address under a second name is refused, mails nothing and leaves the first link working.
- The rest of each reply, such as the order of packs and sessions, an open pack's stage, notes, messages, the links between packs that a refund joins, the client's name in a move's link, and today's prices.
- That a purchase draws on the pack that closed earliest, and then the next.
- That a transfer is struck out just if its pack is void. It follows from the rule above about making and striking them out, but no proof covers a whole series of changes. A model on paper is compared with the server.
- That a repeated or out-of-date request never pays twice. That rests on the count of payments, transfers and reversals going up with each, and on a sale checking it.
- That a session counts once and can be followed after a whole series of moves. It follows from the rule above about each, and a model on cards is compared with the server.
- That a move is refused if its pack was bought after the session, or if a session has just been added there.
- Whose turn it is on a question that an earlier build saved.
- That the mutations other than a question accept a valid request, and that asking to stop and the changes to accounts do what was asked.
- That packs from one day have the same prices. It follows from the two rules above about a new pack and new prices, but no proof joins them. It leaves aside void packs, and those that an earlier build saved.
- The reason that's given for a refusal, such as which day is in the way of new prices.
- That a change of currency retires just the earlier prices. The proofs about prices leave out whichever lists the code says are retired.
- That every route, even a new one, keeps clients apart. The generated test has a client try the trainer's routes on their own pack, and a scene in src/sessions.tests has them try someone else's. It can't tell whose a pack's links are, so a scene in src/transfers.tests tries those.
- The limits on dates, out-of-date screens, late requests, races, lost replies, crashes, accounts, and mail with its daily limit.

The search for a request that breaks a rule doesn't manage to withdraw an invitation or reset a password. Each has a scene of its own.

## Stet's parts
The page uses the starter's look, data_table, dialog, toasts, menus, combobox, relative_time, avatar and icons. A data_table searches its records' fields, so site/src/searchable_table.stet first finds the rows by what their cells show. The packs that a session can move to are a plain Combobox, since a SearchableSelect goes by labels, and one client's packs can read alike. A pack's sessions and payments aren't a data_table, since each can hold a conversation and a form. Nor are the receipts, closed and void packs, and earlier prices, which are a few lines in a fixed order. There's no part for charts, so the bars are drawn with CSS.

## Putting it online
For a hosting service, run `stet release --verify --target x86_64-linux-gnu` and then `stet deploy docker`, which adds a Dockerfile and out/backup. Ship everything in out/, and give it these settings. `stet doc DEPLOY BACKUPS` has the rest.
- HOST=0.0.0.0 serves other machines, and PORT is 8080 by default. HOSTS lists the names that people call it by, separated by commas, such as notes.example.com or a router's nas.lan or nas.fritz.box. The server refuses any other, apart from an address or a local name such as localhost.
- STET_BEHIND_PROXY=https says that a proxy in front of it handles TLS. With no proxy, as on a local network, set it to `none`. Passwords and cookies then travel unencrypted.
- DATA is the folder that it saves in, which has to be on a disk that lasts. After the first start, set DATA_THERE=1, so that it won't start empty if that disk is missing. Back it up with `out/backup --from FOLDER --to NEW_FOLDER`, and never with cp.
- ADMIN_EMAIL and ADMIN_PASSWORD add the first trainer. Use an address that's yours, since its mail can reset the password. If no trainer can sign in, a new address adds another.
- SMTP is the mail relay's HOST:PORT, and SMTP_LOGIN is user:password@HOST if it needs a login. MAIL_FROM is the sender's address, and SITE_URL is where a mail's links lead.
