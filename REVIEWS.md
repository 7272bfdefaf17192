# Reviews

## Jan 8, 2027, at 2b0eb74

I read the rules, the state and the views, and drove the built page in Chromium with real keys and drags. Today was Jan 8, 2027, so the sample's Saltmarsh sale was on May 1.

On 200 generated firms, with cross-holdings and two thresholds, I moved a deal and compared the refusals, the form's list, its first days and the Conflicts tab with a model of my own. They all agreed. I found nothing wrong with half-typed dates, odd percentages, double clicks, Undo while a form is open, replacing the register and getting it back, full storage in two tabs and overnight, or the tabs and forms at 390 pixels. I also tried odd names, registers of 300 companies, and each case under Limits in README.md.

### Bugs, worst first

**1. A similar name is reported as Clear if its legal form comes first.**
- *Input:* in the sample, add "SAS Corvane", held by Independent holders. Under New matter, check it as the client, against Oakhaven Hotels Ltd.
- *Right answer:* review, since it may be Corvane Industries AG, which controls two opponents. "Corvane SAS" gets 3 points for review. SPEC.md says that a similar name is never clear, and README.md that names are compared apart from the legal forms in names.stet, which has SAS. French names often begin with theirs.
- *The page:* **Clear**.
- *Also:* in an empty register, add "SAS Alder" and "EURL Alder", both held by Independent holders. They differ only in two listed legal forms. A matter between them is **Clear**, and once it's open the page says "No conflicts" and "No unsettled pairs". "Alder SAS" and "Alder EURL" are for review.

**2. Entering a past deal freezes the page for over a minute at each key.**
- *Input:* 300 companies, within the size that README.md gives as tested. 220 have unrelated names and are in groups of ten. The other 80 are "Alder Propco 1 Ltd" to "Alder Propco 80 Ltd", under one parent. Each subsidiary was bought outright on a random day from 2005 to 2026, and 60 matters between random companies opened from 2015 on, which makes about 260 eventful days since 2010. Choose one group's head, press *Add a stake or deal*, and sell 25% from Independent holders to another head. Set the date to Jan 1, 2010, and then change the amount.
- *Right answer:* the findings in a few seconds, and a field that can be typed in. Entering past deals is how a register is filled. This one loads in 4 s, and the same deal dated today takes 1 s.
- *The page:* it froze for **97 s** on the date, and **102 s** more on one change of the amount. With 60 Propcos that was 49 s and 40 s. With no Propcos, but subsidiaries named after their parents, it was about 5 s each time.

**3. A name with a non-breaking space counts as another name.** Names that are pasted from a letter or a web page often have one.
- *Input:* in the sample, check Fennick Textiles Ltd as the client against Northquay Ports Ltd, with U+00A0 before "Ltd".
- *Right answer:* "1 conflict", as with a plain space, since our client Alderwick Logistics controls Northquay. README.md says that a change of spacing doesn't make a new name.
- *The page:* "2 points for review", and "“Northquay Ports Ltd” could be mistaken for Northquay Ports Ltd". In the same way, it accepts a second "Fennick Textiles Ltd", and a marked pair is unsettled again when one name's space is changed to U+00A0.

**4. A drag can throw away another company's deal without a word, and try no deal of its own.**
- *Input:* in the sample, drag Pellam Sprinklers onto Northquay Ports, and set the date to Jun 1, 2027. The outline now has Saltmarsh under Corvane. Drag Saltmarsh onto Juniper Foods.
- *Right answer:* a deal for Saltmarsh, and the notice that Pellam's was dropped. Dragging Saltmarsh onto Lumen Orchard gives both.
- *The page:* the Deal tab closes, and Pellam's unrecorded deal is gone. There's no new deal and no notice.

### For the owner to decide

These follow README.md's rules, but could hurt a user. I saw each one.

- **Putting off a deal can replace "Stop acting" with a consent, on today's conflict.** In the sample, record "Stop acting" on Alderwick Logistics and Tidewell. Record that Northquay sells its 25% of Tidewell to Independent holders on Jun 1, 2027, and buys it back on Sep 1. Reading Sep 1, record "Proceed with informed consent" on that pair. Now change Sep 1 to Oct 1. The form says only "No new conflicts". Today's conflict then shows the consent, "Stop acting" shows nowhere, and Oct 1 awaits review. I'd settle this one first, since a slipped date is just what the new form is for.
- **A correction can move a consent to a later tie,** as Limits says. A consent on Corvane's 22% of Lumen came to cover a purchase in 2030, once the first stake was corrected to 23%.
- **A significant stake can grow to 50% under a green banner.** In the sample, try selling 28% of Lumen from Marrow Lane to Corvane, which has 22% and controls two opponents. The deal says "No new conflicts" and lists nothing, since those pairs were already for review.
- **Two slips are only allowed from ten letters on.** A matter between Quillon Ltd and Quilan Ltd is Clear. So is one between "Alder Limted" and Alder Foods Ltd, where the slip is in the legal form.
- **Each of the seven cases under Limits gives "No conflicts",** though SPEC.md says that a similar name or incomplete ownership is never clear. The likeliest in practice are an opponent whose lookalike is wholly untraced, and a parent with exactly 50% of both sides.

## Jan 8, 2027, second review, at 243aeb4

I drove the built page in Chromium, and looked where the first review didn't: what the paths draw, printouts, work that's in hand when the register changes, and decisions. The code is the same, so the first review's bugs are still open.

On 100 generated firms, with cross-holdings and four thresholds, I tried a merge. For the 72 that were allowed, the list of new conflicts agreed with a model of my own, and no conflict was lost. I found nothing wrong with a killed browser, files that are cut short or doubled, German and Thai settings in far time zones, the suggestions under a name, Ctrl+Z in a field, striking out a deal from a sorted table's second page, or loading and adding to 1,000 companies. I also tried about 40 more pairs of odd names.

### Bugs, worst first

**1. Undo doesn't bring back a replaced register, though the page has promised that it will.**
- *Input:* add a company of your own, and open the page in a second tab. In the first, choose *Load the sample*. It says "Undo brings it back until you leave the page". Press *Replace*. In the second tab, change a threshold. Go back to the first, to undo.
- *Right answer:* the firm's register comes back, since neither tab was left. Or else the question warns that it may not, so that it can be saved to a file first. The browser has the only copy.
- *The page:* Undo is disabled in the first tab, with no notice. In the second it only undoes the threshold. **The register is gone.**
- *Also:* in a single tab, it's gone after 100 changes to the sample.

**2. An ownership path shows a minority stake as held by a company that doesn't hold it.**
- *Input:* in the sample, choose Juniper Foods, press *Add a stake or deal*, and sell 25% from Independent holders to Hurst Valves.
- *Right answer:* paths that name Hurst, as in Pellam, 100%, Hurst, 25%, Juniper. SPEC.md gives the lawyer each ownership path, and README.md says that a path is real and unbroken. A stake that two subsidiaries share does name both.
- *The page:* it draws **Pellam, 25%, Juniper** for two points, and **Corvane, 25%, Juniper** for the other two. Neither has a share in Juniper. The text says only "The family of" each, and none of the four points names Hurst.
- *Also:* read Oct 4, 2026 in the untouched sample. Alderwick Capital's 30% of Tidewell is drawn as Alderwick Group's, and the point never names Capital.

**3. A deal or a matter that's in hand turns into one between other companies when the register is swapped.**
- *Input:* start empty, and add Ash Ltd, Birch Ltd and Cedar Ltd, each held by Independent holders. Load the sample, and drag Alderwick Capital onto Alderwick Logistics. Press Undo, to get your own register back.
- *Right answer:* the deal is dropped, as it is when the menu replaces the register. Neither of its companies is there now.
- *The page:* it now offers a sale of all of **Birch to Cedar**, which nobody proposed, and the outline has Birch under Cedar. There's no notice, and *Record deal* saves it.
- *Also:* with those three companies, check Ash against Birch, press *Open the matter…*, and give it the title "Ash v Birch". Load the sample in another tab. The form's parties change, and *Save* isn't refused. It files "Ash v Birch" for **Alderwick Group against Alderwick Capital**.

**4. A printout of the matters leaves most of them out, and doesn't say so.**
- *Input:* with 60 matters, print the Matters tab. I printed it to a PDF, on Letter paper.
- *Right answer:* all 60, or a line that says that these are only some.
- *The page:* **25 matters**, in a list that looks complete. The screen's "1–25 of 60" is hidden behind the last row, but for a stray "1".

**5. A name made of spaced initials is Clear if its legal form is spaced too.**
- *Input:* add "K. L. M. N. V." and "KLM Ltd", both held by Independent holders, and check one against the other.
- *Right answer:* review, since they differ only in punctuation and in two listed legal forms. "A. B. C. S.A." against "ABC Ltd" is for review, and names.tests has "N. V." and "S. A." as ways in which registries write them.
- *The page:* **Clear**. So is "A. B. C. S. A." against "ABC S.A.", which has the same legal form.

### For the owner to decide

I saw each of these. They could hurt a user, but may be what was meant.

- **A new stake in the other direction is never listed.** Our client Alder has 20% of its opponent Birch, and a lawyer records "No action is needed". Birch then buys 49% of Alder. The deal says "No new conflicts" and lists nothing. Afterward the point still shows only the 20%, and the decision stands. I'd settle this one first.
- **"Stop acting" can vanish.** In the sample, record it on Alderwick Logistics and Tidewell, and let Northquay buy 1% more of Tidewell. The conflict is "Awaiting a lawyer's review", and nothing shows that there was a decision. It's also replaced, with no warning, by a consent from a form that was already open in another tab.
- **A party that's added after the check raises no warning.** Fennick Textiles against Oakhaven Hotels is Clear. Press *Open the matter…*, add Northquay Ports as an opponent, and save. That makes a conflict with our client Alderwick Logistics, which only shows in the outline, the timeline and the Conflicts tab.
- **A misspelled field is read as an empty one.** A saved file or the browser's text with "maters" for "matters" opens with no warning, and says "No conflicts". In the browser's text, the next edit then erases the matters. It's a risk because README.md has people repair that text by hand.
- **A space inside a word can hide a lookalike.** In the sample, add "North Quay Ltd", held by Independent holders. Fennick Textiles against it is Clear, though "North-Quay Ltd" is similar to Northquay Ports Ltd.
- **One old decision slows every load and save.** Take 300 companies, of which 80 are lookalikes that one parent bought from 2005 to 2026. After a decision on two of that parent's other subsidiaries, recorded while reading 2015, a load takes 9 s in place of 1.6 s, as does saving another decision. With 20 of the 80 under other parents, it's about 15 s in place of 3.5 s.
