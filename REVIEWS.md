# Reviews

## 2027-01-08, at 14f2644

One small bug, in searching. I found none in money, access or saved data.

### What I tried
- **The built server:** some 4,800 random sales, sessions, moves, questions, closings, voidings, payments and draws on refunds, against a separate model. Some were sent twice, and the server was killed twelve times. Every acceptance, refusal, refund and amount owed agreed, and no client was sent another's pack or its id. In 100 races of two moves, a removal and a question, exactly one won each time.
- **The built server, in Chromium:** a move with 40 full-length messages and markup in its note, a move among 1,000 open packs (0.3 s to list them), a client with 150 open packs, and a double click on Confirm.
- **Scenes:** the page's refund at each step of a 100-pack for $1,000,000, against a separate sum. Lost replies, a reload in mid-form, and a question, a voiding or a demotion while the move form is open. Changing the client in mid-purchase, a chain of refunds with a voiding, odd amounts, German numbers, both ends of the time zones, invitations, and random clicking.
- **Not tried:** a real mail relay, a backup, or a release behind a proxy.

### Bugs
1. **Searching for a status that a table shows can find nothing.** It's small, and no data is harmed.
   - Input: Ann asks to stop. The trainer types "Asked to stop" in the search over Open packs. Or she disables Ann, invites Cy, and types "Disabled" or "Invited" in the search on People.
   - Right answer: the rows that show those words. Searching for "Running low", "Used up" or "Trainer" in the same columns finds theirs, so she'd take no rows to mean that there are none.
   - What it did: no rows, each time. On People, "Client" also lists the rows that read "Disabled" and "Invited".

### For the owner to decide
I saw each of these. They follow the ticket or NOTES.md, but could hurt someone.

1. **A trainer can end a question without answering it, and still charge the session.** Ann questions one with "I wasn't there." The trainer moves it to another pack and back, and 72 hours later closes the pack at $420 and not $480. Ann is mailed as for any new session and can question it again, but her objection is now on a struck-out row. Should a session that was questioned need her confirmation after a move?
2. **The 72 hours run even if the client can't look.** Cy was invited and never accepted. Ten sessions were recorded, and after 72 hours his $480 pack was closed at $0, for good. A pack could also be closed at once after the server had been down for 73 hours.
3. **A move can show a private note to the wrong person.** Another client renamed themselves "Ann", and had a pack like hers. The two rows in the move form read the same, and so did its warning, "Ann will see its note". Picking the wrong one showed them "Knee rehab after surgery", and a note can't be edited or erased. Should the form show addresses, or let the note stay behind?
4. **A purchase that's recorded late can get prices that its client never saw.** The trainer backdated $400 for a single session, and then recorded a $480 10-pack under those prices. One session left a refund of $80, where the prices shown on that day give $420.
5. **A disabled client is never mailed about a payment.** $300 was recorded as paid while Ann was disabled, which settled her pack. No mail came, even once she was enabled, though she can still question it. NOTES.md says that she's mailed, with no exception.
6. **The move form's check for a duplicate starts when a pack is picked.** "Legs" was recorded on Bo's pack while the form was open but before she picked it. The move was accepted, and he had it twice. The only sign was that his row went from five sessions left to four.
