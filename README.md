# Session Packs

A personal trainer's portal for prepaid sessions. She sets her prices, and records each purchase and each session. Her clients confirm or question those, and always see how many they have left and what they'd get back by stopping today, with the sum written out.

Say that a session costs $60, five cost $270 and ten cost $480. Someone who stops a 10-pack after seven is charged for a 5-pack and two singles, and gets $90 back. The app moves no money.

## Starting it

    ADMIN_EMAIL=you@example.com ADMIN_PASSWORD=a-long-password stet run --watch

Open http://127.0.0.1:8081, and sign in with those as the trainer. Clients join there, or you invite them. Until you set up mail, each email is printed instead. The server also starts with no settings, but then it has no trainer. A trainer can make another, and they can demote or disable each other.

`stet prove` checks the proofs, and `stet test --scripts` runs the tests. The tests and `--watch` need Node 22.15 or later.

## Reading it
NOTES.md has the rules in plain words, and the questions that the brief left open.

- share/ works out prices and refunds, for both the server and the page. Start at refund.stet.
- src/ is the server. state.stet has the data and the rules for every write, and access.stet says who may see and do what.
- site/ is the page, which starts in site/src/app.stet.

## What's proved
For any prices, amount paid and number of sessions:
- The refund is the amount paid, less the cheapest mix of packs and singles that covers the sessions, or else zero. No other mix is cheaper.
- It's never below zero or above what was paid, and another session never raises it. Nobody is charged more than for as many singles.
- In a price list, each pack costs less per session than the next smaller one. The test for that is proved, and it's checked whenever a list is made.

For every change that the server can save:
- A pack isn't closed while one of its sessions is being questioned. It's closed with exactly that refund, and then never changes.
- A new pack has the last price list to have started by the day it was bought. Putting the lists in date order is only tested.
- Nobody changes whose a pack is, its size, its prices or what was paid. Nobody rewrites published prices, a session's day or note, or a message.
- Only a pack's client confirms or questions its sessions, or asks to stop. Only a trainer sets prices, records or removes a session, or adds, closes or deletes a pack, and never her own. She can only delete one that's open and has no session that counts.

A query can only look inside a pack through one function, which opens it just for its client or a trainer. All these proofs trust Stet's store, and its sign-in.

## What's only tested
- That a client can't learn of another's packs indirectly, as from a count or a refusal.
- That queries send the right figures, and all that the page shows: its totals, receipt, chart and lists.
- That a pack never holds more sessions than its size, which its type also checks on every change.
- The limits on dates and amounts, out-of-date screens, races, lost replies, crashes, accounts and mail.

## Stet's parts
The page uses the starter's look, data_table, dialog, toasts, menus, combobox, relative_time, avatar and icons. A pack's sessions aren't a data_table, since each can hold a conversation and a form. Nor are the receipt, closed packs and earlier prices, which are a few lines in a fixed order. There's no part for charts, so the bars are drawn with CSS.

## Putting it online
Stet's pages are experimental, and `stet doc KNOWN.pages` lists their known bugs.

For a hosting service, run `stet release --verify --target x86_64-linux-gnu` and then `stet deploy docker`, which adds a Dockerfile and out/backup. Ship everything in out/, and give it these settings. `stet doc DEPLOY BACKUPS` has the rest.
- HOST=0.0.0.0 serves other machines, and PORT is 8080 by default. HOSTS lists the names that people call it by, separated by commas, such as notes.example.com or a router's nas.lan or nas.fritz.box. The server refuses any other, apart from an address or a local name such as localhost.
- STET_BEHIND_PROXY=https says that a proxy in front of it handles TLS. With no proxy, as on a local network, set it to `none`. Passwords and cookies then travel unencrypted.
- DATA is the folder that it saves in, which has to be on a disk that lasts. After the first start, set DATA_THERE=1, so that it won't start empty if that disk is missing. Back it up with `out/backup --from FOLDER --to NEW_FOLDER`, and never with cp.
- ADMIN_EMAIL and ADMIN_PASSWORD add the first trainer. Use an address that's yours, since its mail can reset the password. If no trainer can sign in, a new address adds another.
- SMTP is the mail relay's HOST:PORT, and SMTP_LOGIN is user:password@HOST if it needs a login. MAIL_FROM is the sender's address, and SITE_URL is where a mail's links lead.
