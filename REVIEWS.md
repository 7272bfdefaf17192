# Reviews

## Jan 8, 2027, at 2b0eb74

I read the rules, the state and the views, and drove the built page in Chromium with real keys and drags. Today was Jan 8, 2027, so the sample's Saltmarsh sale was on May 1.

On 200 generated firms, with cross-holdings and two thresholds, I moved a deal and compared the refusals, the form's list, its first days and the Conflicts tab with a model of my own. They all agreed. I found nothing wrong with half-typed dates, odd percentages, double clicks, Undo while a form is open, replacing the register and getting it back, full storage in two tabs and overnight, or the tabs and forms at 390 pixels. I also tried odd names, registers of 300 companies, and each case under Limits in README.md.

### Bugs, worst first

**1. A similar name is reported as Clear if its legal form comes first.**
- *Input:* in the sample, add "SAS Corvane", held by Independent holders. Under New matter, check it as the client, against Oakhaven Hotels Ltd.
- *Right answer:* review, since it may be Corvane Industries AG, which controls two opponents. "Corvane SAS" gets 3 points for review. SPEC.md says that a similar name is never clear, and README.md that names are compared apart from the legal forms in names.stet, which has SAS. French names often begin with theirs.
- *The page:* **Clear**.
- *Also:* in an empty register, add "SAS Alder" and "EURL Alder", both held by Independent holders. They differ only in two listed legal forms. A matter between them is **Clear**, and once it's open the page says "No conflicts" and "No unsettled pairs". "Alder SAS" and "Alder EURL" are for review.

**2. Entering a past deal freezes the page for over a minute at each key.**
- *Input:* 300 companies, within the size that README.md gives as tested. 220 have unrelated names and are in groups of ten. The other 80 are "Alder Propco 1 Ltd" to "Alder Propco 80 Ltd", under one parent. Each subsidiary was bought outright on a random day from 2005 to 2026, and 60 matters between random companies opened from 2015 on, which makes about 260 eventful days since 2010. Choose one group's head, press *Add a stake or deal*, and sell 25% from Independent holders to another head. Set the date to Jan 1, 2010, and then change the amount.
- *Right answer:* the findings in a few seconds, and a field that can be typed in. Entering past deals is how a register is filled. This one loads in 4 s, and the same deal dated today takes 1 s.
- *The page:* it froze for **97 s** on the date, and **102 s** more on one change of the amount. With 60 Propcos that was 49 s and 40 s. With no Propcos, but subsidiaries named after their parents, it was about 5 s each time.

**3. A name with a non-breaking space counts as another name.** Names that are pasted from a letter or a web page often have one.
- *Input:* in the sample, check Fennick Textiles Ltd as the client against Northquay Ports Ltd, with U+00A0 before "Ltd".
- *Right answer:* "1 conflict", as with a plain space, since our client Alderwick Logistics controls Northquay. README.md says that a change of spacing doesn't make a new name.
- *The page:* "2 points for review", and "“Northquay Ports Ltd” could be mistaken for Northquay Ports Ltd". In the same way, it accepts a second "Fennick Textiles Ltd", and a marked pair is unsettled again when one name's space is changed to U+00A0.

**4. A drag can throw away another company's deal without a word, and try no deal of its own.**
- *Input:* in the sample, drag Pellam Sprinklers onto Northquay Ports, and set the date to Jun 1, 2027. The outline now has Saltmarsh under Corvane. Drag Saltmarsh onto Juniper Foods.
- *Right answer:* a deal for Saltmarsh, and the notice that Pellam's was dropped. Dragging Saltmarsh onto Lumen Orchard gives both.
- *The page:* the Deal tab closes, and Pellam's unrecorded deal is gone. There's no new deal and no notice.

### For the owner to decide

These follow README.md's rules, but could hurt a user. I saw each one.

- **Putting off a deal can replace "Stop acting" with a consent, on today's conflict.** In the sample, record "Stop acting" on Alderwick Logistics and Tidewell. Record that Northquay sells its 25% of Tidewell to Independent holders on Jun 1, 2027, and buys it back on Sep 1. Reading Sep 1, record "Proceed with informed consent" on that pair. Now change Sep 1 to Oct 1. The form says only "No new conflicts". Today's conflict then shows the consent, "Stop acting" shows nowhere, and Oct 1 awaits review. I'd settle this one first, since a slipped date is just what the new form is for.
- **A correction can move a consent to a later tie,** as Limits says. A consent on Corvane's 22% of Lumen came to cover a purchase in 2030, once the first stake was corrected to 23%.
- **A significant stake can grow to 50% under a green banner.** In the sample, try selling 28% of Lumen from Marrow Lane to Corvane, which has 22% and controls two opponents. The deal says "No new conflicts" and lists nothing, since those pairs were already for review.
- **Two slips are only allowed from ten letters on.** A matter between Quillon Ltd and Quilan Ltd is Clear. So is one between "Alder Limted" and Alder Foods Ltd, where the slip is in the legal form.
- **Each of the seven cases under Limits gives "No conflicts",** though SPEC.md says that a similar name or incomplete ownership is never clear. The likeliest in practice are an opponent whose lookalike is wholly untraced, and a parent with exactly 50% of both sides.
