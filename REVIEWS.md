# Reviews

## 2027-01-08, at 4217472 (after "Take back a no")

One bug, which needs an edit to the roster. I found none with today's roster, or in taking back a no.

### What I tried

All of this was on the built page, in Chromium.

- About 4,100 random steps over 30 terms, against a separate model written from README.md. They had 409 drafts, 129 of them follow-ups, and 244 nos taken back, among cancels, restores, opt-outs, changes of allowance and reloads. Every stage, button and allowance on Requests matched, and so did each first route's score and length.
- Double clicks and repeated Enter on "Take back", Back while a question is open, two tabs, full storage, unreadable saved text, 25 odd addresses, and a window 360 wide.
- Saving under today's roster, and then building with a member added, removed, marked opted out, given a job, or given other years. A tab that was left open on the old roster lost none of the new tab's work: it said that its own change couldn't be saved.
- A roster of 300, where the four screens that I timed opened within half a second. A term of 1,503 requests opened in 2 s, and took back a no in 0.7 s.

### Bugs

**1. Someone who left a group and came back gets scores that are too low, and that differ between screens.**

Input: in members.csv, give Hugo Delacroix a year away in 2023, and run `stet build`, which passes with no warning. His stints become:

    library 2003-2006; juniper 2008-2013; mill 2014-2022; mill 2024-2026; choir 2016-2022; choir 2024-2026

SPEC.md judges a tie by "the years shared", and README.md scores it "for *y* shared years in a group of *n*". It doesn't say that a member may have only one stint in a group.

| Where | Right answer | What the page did |
|-|-|-|
| Hugo's profile, Odile | 50, for six shared years in a choir of 60 | 34 |
| Hugo's profile, Greta | 79, for 2022, 2024 and 2025 in a bakery of 8 | 72 |
| /groups/mill?who=hugo-delacroix, Greta | The same as on his profile | 56 |
| Groups, Old Mill Bakery | 4 in the network | "5 in the network" |
| Draft Maya → Poppy → Greta → Rafael, record Poppy's yes and Greta's no, and carry on from Poppy | First, Maya → Poppy → Hugo → Odile → Rafael, at 50 | Maya → Poppy → Nell → Walter → Rafael is "Strongest", at 46. Hugo's route isn't offered. |

One test, "nobody has two stints in one group", forbids such a roster. But README.md says just to edit the file and build, and to expect tests to need updating afterward.

### For the owner to decide

README.md names each of these, so I don't count them as bugs. I saw each one happen.

1. **Should correcting someone's years clear the whole term?** Draft Maya → Poppy → Greta → Rafael and call it off, and draft a route for Samir. Then change Poppy's `buttery 2020-2024` to `buttery 2020-2022`, and build. Every request is gone, even Samir's, and the notice says only that they "couldn't be read". Putting the years back brings the term back, but only until the officer's next change. "Changing the roster" doesn't warn of this.
2. **Should removing one member clear it?** Record Greta's no in that chain, and remove Rafael's row. The term is cleared as the page opens, and Maya is offered routes to Greta again. Putting his row back doesn't bring the term back.
3. **Should "Take back" cancel the letter that it was pressed on?** After Greta's no, draft another route to Rafael, or opt Poppy out. Taking back the no then leaves Greta's letter "Canceled", with no Restore, so her yes can't be recorded. The ticket says that it waits again. The page warns only afterward, and the no can't be put back either, so she's open to being asked for Maya again.
4. **Should an answered follow-up block taking back a no?** Carry on from Poppy, record her yes, and call the rest off. Greta's no can't be taken back until Poppy's real yes is canceled, which refunds a favor that she agreed to.
5. **Is the exception to "exactly as they were" acceptable?** With twins that the first release saved, one broken and one under way, a no that's taken straight back turns "Under way" into "Called off".

Two tabs that save in the same millisecond do lose a change, as README.md says, but it took a timer to do that.

## 2027-01-08, at 30db842 (a second look)

Two bugs. The first loses the term after a change of roster, and the second needs a slow connection. I found no wrong route, score or letter with today's roster. The code hasn't changed since the review above, so its bug and questions stand.

### What I tried

All of this was on the built page, in Chromium.

- 1,500 searches on Routes, against a separate model, as terms filled up with drafts, yeses, nos and follow-ups. I checked all 2,651 routes and their labels, 441 notes on a route that was passed over, the advice to try more go-betweens, the map's scores and arcs, and the names, group and years in 729 letters.
- Every profile's ties, and every group's screen from each of its members, against that model. The People table's sorting, search and odd page numbers, and a click on each dot of the map.
- The goal field by keyboard, Copy, dragging the map, touch, dark mode and blocked storage. Double clicks on Draft, Cancel, Restore and Opt out, Enter pressed twice, and Back or Forward under "Opt Greta out?".
- Slow and dropped connections, a frozen tab, and old copies of the page in the browser's cache.
- Rosters with odd names, stray spaces and a repeated group id, and removing an opted-out member and putting him back, twice. A file with a byte order mark stops the build, which says why.

### Bugs

**1. After a change of roster, just going Back to the old page erases the term.**

Input, on a host that sends index.html with `Cache-Control: no-cache` and lets the browser keep the scripts:

1. Draft Maya → Poppy → Greta → Rafael, and record Poppy's yes and Greta's no. Reload, and then browse on to eight other pages in that tab, so that Chromium no longer has this one in memory.
2. Add this row to members.csv, build, and put the new site up:

       Ada Quill,2027,law,,2,false,how courts work,crew 2023-2027; debate 2023-2027

3. In a new tab, draft Ada's first route. Requests has her introduction and Maya's.
4. In the first tab, go Back to the page. Press nothing there.

Right answer: both introductions and Greta's no are kept. README.md says that adding rows keeps everyone's requests, and that the term starts over if a request names someone who has left. Nobody has. It warns of a change that's made in a tab that was left open, but this tab wasn't on the page, and no change was made.

What the page did: the old copy opened from the cache, and said that the saved requests "couldn't be read, so the term has started over". It saved that at once. All six requests were gone from the new page too, even after a reload, and Maya was offered routes to Greta again. The text is still in storage, as "ledger.unread", but nothing on the page brings it back.

- With `max-age=600`, or with Last-Modified and no Cache-Control, it takes no Back. Opening an address that was visited before the change, as a bookmark would, does the same. README.md asks nothing of the host's caching.
- It can also lose work with no notice. In step 3, lower Ada's allowance to 0 instead of drafting. After step 4, the new page has her at "2 of 2 left".
- It happens with the site from `stet release` too. An old page that was still in memory did no harm.

**2. On a slow connection, pressing Draft again drafts a second introduction, which the officer never chose.**

Input: on a first visit, with 2 s of latency and 400 kbit/s, press "Draft 3 requests" within ten seconds of its appearing. Press the same spot 0.7 s later, since no letters have come.

Right answer: one introduction, Maya → Poppy → Greta → Rafael. SPEC.md drafts the route that's chosen, and takes allowance from its helpers.

What the page did: Routes stayed up for over two seconds, with the next route open in the first one's place, and its own "Draft 3 requests" under the pointer. The second press drafted Maya → Poppy → Omar → Dev as well, which took a second one from Poppy, and one each from Omar and Dev.

This one is small. The extra introduction shows on Requests, where it can be called off. It didn't happen with a quick double click, with 0.6 s of latency, or once the page had been open for 15 s.

### For the owner to decide

Each of these needs an edit to the CSV files, and builds with no warning. I saw each one happen.

1. **Should two members with one first name be told apart?** Add `Poppy Reed,2020,publishing,Editor,2,false,z,buttery 2023-2025`. Maya is offered "Maya → Poppy", and then "Maya → Poppy → Greta → Rafael" under the label "Spares Poppy". Only an open route gives the go-betweens' full names.
2. **Should a stray space count?** With a space after "Hugo Delacroix", he's a new member, and loses his opt-out. The notice says that Hugo Delacroix "is no longer in the list of members", though he seems to be. A job that's just a space makes a graduate into someone with a job.
3. **Should a repeated id in groups.csv stop the build, as a repeated name does?** Add `mill,Mill Street Primary School,job,400`. Groups shows the bakery's four members in the school, and the school's link opens the bakery.
