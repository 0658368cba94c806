# Reviews

## 2027-01-08, at 14f2644

One small bug, in searching. I found none in money, access or saved data.

### What I tried
- **The built server:** some 4,800 random sales, sessions, moves, questions, closings, voidings, payments and draws on refunds, against a separate model. Some were sent twice, and the server was killed twelve times. Every acceptance, refusal, refund and amount owed agreed, and no client was sent another's pack or its id. In 100 races of two moves, a removal and a question, exactly one won each time.
- **The built server, in Chromium:** a move with 40 full-length messages and markup in its note, a move among 1,000 open packs (0.3 s to list them), a client with 150 open packs, and a double click on Confirm.
- **Scenes:** the page's refund at each step of a 100-pack for $1,000,000, against a separate sum. Lost replies, a reload in mid-form, and a question, a voiding or a demotion while the move form is open. Changing the client in mid-purchase, a chain of refunds with a voiding, odd amounts, German numbers, both ends of the time zones, invitations, and random clicking.
- **Not tried:** a real mail relay, a backup, or a release behind a proxy.

### Bugs
1. **Searching for a status that a table shows can find nothing.** It's small, and no data is harmed.
   - Input: Ann asks to stop. The trainer types "Asked to stop" in the search over Open packs. Or she disables Ann, invites Cy, and types "Disabled" or "Invited" in the search on People.
   - Right answer: the rows that show those words. Searching for "Running low", "Used up" or "Trainer" in the same columns finds theirs, so she'd take no rows to mean that there are none.
   - What it did: no rows, each time. On People, "Client" also lists the rows that read "Disabled" and "Invited".

### For the owner to decide
I saw each of these. They follow the ticket or NOTES.md, but could hurt someone.

1. **A trainer can end a question without answering it, and still charge the session.** Ann questions one with "I wasn't there." The trainer moves it to another pack and back, and 72 hours later closes the pack at $420 and not $480. Ann is mailed as for any new session and can question it again, but her objection is now on a struck-out row. Should a session that was questioned need her confirmation after a move?
2. **The 72 hours run even if the client can't look.** Cy was invited and never accepted. Ten sessions were recorded, and after 72 hours his $480 pack was closed at $0, for good. A pack could also be closed at once after the server had been down for 73 hours.
3. **A move can show a private note to the wrong person.** Another client renamed themselves "Ann", and had a pack like hers. The two rows in the move form read the same, and so did its warning, "Ann will see its note". Picking the wrong one showed them "Knee rehab after surgery", and a note can't be edited or erased. Should the form show addresses, or let the note stay behind?
4. **A purchase that's recorded late can get prices that its client never saw.** The trainer backdated $400 for a single session, and then recorded a $480 10-pack under those prices. One session left a refund of $80, where the prices shown on that day give $420.
5. **A disabled client is never mailed about a payment.** $300 was recorded as paid while Ann was disabled, which settled her pack. No mail came, even once she was enabled, though she can still question it. NOTES.md says that she's mailed, with no exception.
6. **The move form's check for a duplicate starts when a pack is picked.** "Legs" was recorded on Bo's pack while the form was open but before she picked it. The move was accepted, and he had it twice. The only sign was that his row went from five sessions left to four.

## 2027-01-08, a second look, at 7940add

One small bug, in how names are drawn. Again I found none in money, access or saved data.

### What I tried
- **Mail, through a small SMTP relay on the same machine:** a refused address, a greylisted one, an outage with a restart, and addresses with accents. One bad address held up nobody else's mail, and the delayed mails all came.
- **The release behind a TLS proxy, in Chromium:** pressing Record purchase again while the next screen loads, losing the network just after a sale, a half-typed question across a reload and a sign-out, a phone's width, and right-to-left names.
- **An upgrade from 25f09ea,** an early build, with a closed pack, a question, a disabled client and queued mail. All of it was kept, and the early build then refused to start on the new data.
- **The built server:** a 100-pack with nearly 3,000 full-length messages (under 0.3 s a write), odd dates, positions and ids, 40 races of two trainers demoting each other, and each way of setting ADMIN_EMAIL.
- **Scenes:** a sale and a payment that are sent again after 90 seconds with no reply, a sign-in that expires in mid-question, the client picker, the price form's rows, sorting, and inviting an address twice.
- **Not tried:** a backup, since this copy of Stet can't run `stet deploy docker`, or a relay that needs TLS or a login.

### Bugs
1. **A client's name can scramble the figures beside it.** It's small, and no data is harmed.
   - Input: a client named "שרה כהן" has an open 5-pack, and the trainer opens the move form. Or Ann, who is owed $250, adds the invisible character U+202E to the end of her name.
   - Right answer: the name and then "5-session pack", since the trainer picks by size, and "Ann is owed $250." What a client types shouldn't change how the app's own words and amounts read.
   - What it did, in Chromium: the first row has the 5, then the name, and then "-session pack". Ann's row there reads "Annkcap noisses-5", and the trainer's first page says "Ann.052$ dewo si".

The search bug above also covers "None yet", "8 of 10" and "$360", which Open packs shows and doesn't find.

### For the owner to decide
I saw each of these. They're allowed by NOTES.md, or it doesn't say, but they could hurt someone.

1. **A trainer can close a pack that its client still wants.** Ann paid $240 for a 10-pack in a sale, confirmed four sessions, and never asked to stop. It was closed at $0 and marked Settled, so she lost six sessions for good. The trainer was only asked "Close this pack and refund $0?" Should that say that six are left, and that Ann hasn't asked?
2. **Voiding can cancel a refund that the client has asked for.** Ann asked to stop an unused $480 pack, and the trainer voided it. Ann's page says that it offers "no sessions and no refund", and unlike a session or a payment, she can't question that.
3. **Inviting an address again renames whoever was invited there, with no warning.** Cy was invited at a family address and sold a $480 pack. The trainer then invited Di at that address, and was told "The invitation is on its way." Cy was gone from People, and his pack was listed as Di's. Whoever accepts gets that pack and its notes.
4. **A mistyped address can't be corrected.** Once its invitation has a pack, it can't be withdrawn either. Whoever has that address can accept it and read the pack, unless the trainer notices and disables them.
5. **A client who has written 20 messages can't hand the turn back.** After the trainer's answer, Ann is told "It's your turn", but Reply is refused with or without a message. She has to confirm the session and question it again, and in between it no longer keeps her pack open.
6. **Prices from before an early change of currency are still sold.** If a build from before 9a5a858 changed dollars to euros, today's build sells at the old $5 as €5, for a purchase that's dated under that list. This only matters if such a build was ever in use.
