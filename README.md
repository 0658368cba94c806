# Session Packs

This is a web app for a personal trainer who sells prepaid packs of sessions. She sets her prices, and records each purchase and each session. Her clients sign in to confirm or question those sessions. They always see how many they have left and what they'd get back by stopping today, with the sum written out.

Say that a session costs $60, five cost $270 and ten cost $480. Someone who stops a 10-pack after seven is charged for a 5-pack and two singles, and gets $90 back.

When a client stops, the trainer closes their pack. Its refund is then owed until she records paying it, or puts it toward their next pack, which is called a transfer. If she makes a mistake, she can remove a session or a payment, move a session to another open pack, or void an unused pack. Each of those stays on both sides' pages.

## Try it
Run this in the project's folder. It saves into a new, empty folder, so each run starts afresh.

    DATA=$(mktemp -d) ADMIN_EMAIL=tess@example.com ADMIN_PASSWORD=a-long-password stet run

1. Open http://127.0.0.1:8080, and sign in with that address and password. You're the trainer.
2. Choose **Set your prices**, and enter 60 for a single session. Use **Add a pack** twice, for 5 sessions at 270 and 10 at 480, and then choose **Publish prices**.
3. Go to **People**, choose **Invite a client**, and invite Ann at ann@example.com.
4. Find her link in the terminal. Until you set up mail, each email is printed there, after `mail: not sent`. The link starts with `http://127.0.0.1:8080/reset#`, and the quotation marks aren't part of it.
5. On People, choose **Ann** and **Record a purchase**. Pick **10 sessions for $480**, and choose **Record purchase**.
6. On the pack's page, choose **Record a session** and then **Record session**.
7. Open Ann's link in a private window, set a password such as `another-password`, and sign in with it as ann@example.com.

Ann's page says that she has 9 of 10 sessions left, and would get $420 for stopping today. **Sessions and refund** shows the sum, which is $480 less one single session at $60.

To keep what you enter, leave out `DATA=…`, and it's saved in data/. The other two settings add the first trainer. She can make others on People, and they can demote or disable each other.

Clients can also create their own accounts on the sign-in page. To let in only those whom a trainer invites, set `anyone_may_join` to false in share/joining.stet, and build the app again.

## Its limits
- The app moves no money. The trainer pays each refund herself, and records that.
- Prices can be backdated over any days with no recorded purchase, since a trainer may change them at the gym first, or bring in old packs. So a purchase that's recorded late can get prices that the app never showed its client.
- Prices from before a change of currency by a build older than 9a5a858 are still sold, in the new currency.
- After 20 messages about one session or payment, a client's Reply is refused, and their question stays open.
- A trainer can end a question by removing or moving the session, and then record it again or move it back, with a fresh 72 hours.
- The 72 hours run even if the mail is lost, the server is down or the client hasn't accepted their invitation.
- An unused pack can be voided after a request to stop, and its client can't question that.
- Open packs and the session and payment forms show only a name, so reach clients who share one through People.
- Whatever is in a client's own pack isn't secret from them. A trainer can write about someone else there, or move someone else's session there with its day and note.
- Stet's own notice about unsaved typing quotes it back as it was typed, so a direction control there can move the closing quotation mark.
- Stet's pages are experimental, and `stet doc KNOWN.pages` lists their known bugs.

## What's proved
The prover checks these for every input. They're all about the server. A session or a payment *counts* until it's removed or moved.

- **Refunds are right.** A refund is the amount paid, less the cheapest mix of packs and singles that covers the sessions that count, or else zero. A pack is closed with exactly that refund.
- **Prices hold.** A larger pack costs less per session. A new pack has the prices that were in force on the day it was bought, and new prices never take over that day unless the pack is void.
- **The record is kept.** Nobody erases a pack or changes its purchase. Nobody erases a session, a payment or a message, or changes its day, its amount or its words. Nobody changes someone else's name.
- **Each side keeps to its part.** Only a pack's client confirms or questions its sessions and payments, or asks to stop. Only a trainer sets prices. Only she sells, closes or voids a pack, records or removes a session or a payment, or moves a session, and never for a pack that's hers.
- **A client can object.** A pack isn't closed while a session is questioned, or while an unconfirmed one was recorded under 72 hours ago. A disabled client gets no new pack or session.
- **Sessions add up.** No more count on a pack than it holds, and it's only voided if none does. A move strikes a session out on one pack and adds it, unconfirmed, to another, in one change.
- **Money adds up.** The payments that count and the transfers that aren't struck out never come to more than their refund. A transfer only goes toward a new pack for the same client.
- **What's sent is right.** A purchase, a session or a payment is saved as it was sent. The server sends each pack with the right sessions left, refund and amount owed.
- **Clients are kept apart.** A client's list has their own packs and no others. For each request that's listed in src/privacy.stet, they get the same answer whatever other people's names and packs are.

The proofs trust Stet's store, clock and sign-in, and its keeping clients off the routes for `Staff`. They cover calls that return, and not rows that an earlier build saved. A session that such a build saved with no time counts as old enough. The proof of privacy leaves out timing, mail, when a page is told to refresh, joining, signing in and passwords, and questioning a session without a message.

The rules in src/rules/ are also checked on every write. One of them is only checked, and not proved: that only a trainer adds or removes someone else's name.

## What's only tested
- **The whole page is only tested.** That includes its figures, forms, searches and warnings, and that nothing a person types reorders the app's words.
- **So are accounts and mail,** along with the limits on dates, the reason that's given for a refusal, and which prices a change of currency retires.
- **So is most of what takes several requests.** The tests cover races, crashes, and requests that are late or repeated, such as that none pays twice. Plain models are compared with the server over a series of price changes, moves, waits or payments, including which refund a purchase draws on first.
- **So are the details of a reply,** such as the order of a list, an open pack's status and the links between packs. That a valid request is accepted is proved for a client's question, and tested for the other changes.

## Working on it
`stet prove` checks the proofs, and `stet prove --list-claims` prints each in its exact words. `stet test --scripts` runs the tests. With `stet run --watch`, the page is at http://127.0.0.1:8081 and follows your edits. The tests and `--watch` need Node 22.15 or later, and two tests of layout need Chromium.

NOTES.md has the rules in plain words, and AGENTS.md says what to keep in mind when you change the code.

- share/ works out prices and refunds, for both the server and the page. Start at refund.stet.
- src/ is the server. state.stet has the data, access.stet says who may see and do what, and routes.stet lists the files that the page calls.
- src/rules/ has the rules for every write, in a file for each subject.
- src/testing/ has the tests' helpers, and src/old_data/ is a small store that an earlier build saved.
- site/ is the page, which starts in site/src/app.stet.

## Stet's parts
The page uses the starter's look, data_table, dialog, toasts, menus, combobox, relative_time, avatar and icons. A data_table searches its records' fields, so site/src/searchable_table.stet first finds the rows by what their cells show. The packs that a session can move to are a plain Combobox, since a SearchableSelect goes by labels, and one client's packs can read alike. A pack's sessions and payments aren't a data_table, since each can hold a conversation and a form. Nor are the receipts, closed and void packs, and earlier prices, which are a few lines in a fixed order. There's no part for charts, so the bars are drawn with CSS.

## Putting it online
For a hosting service, run `stet release --verify --target x86_64-linux-gnu` and then `stet deploy docker`, which adds a Dockerfile and out/backup. Ship everything in out/, and give it these settings. `stet doc DEPLOY BACKUPS` has the rest.
- HOST=0.0.0.0 serves other machines, and PORT is 8080 by default. HOSTS lists the names that people call it by, separated by commas, such as notes.example.com or a router's nas.lan or nas.fritz.box. The server refuses any other, apart from an address or a local name such as localhost.
- STET_BEHIND_PROXY=https says that a proxy in front of it handles TLS. With no proxy, as on a local network, set it to `none`. Passwords and cookies then travel unencrypted.
- DATA is the folder that it saves in, which has to be on a disk that lasts. After the first start, set DATA_THERE=1, so that it won't start empty if that disk is missing. Back it up with `out/backup --from FOLDER --to NEW_FOLDER`, and never with cp.
- ADMIN_EMAIL and ADMIN_PASSWORD add the first trainer. Use an address that's yours, since its mail can reset the password. If no trainer can sign in, a new address adds another.
- SMTP is the mail relay's HOST:PORT, and SMTP_LOGIN is user:password@HOST if it needs a login. MAIL_FROM is the sender's address, and SITE_URL is where a mail's links lead.
