# Reviews

## January 9, 2027, at d7e8b0b

I read the rules, the readers and most of the views, and tried over 200 wordings of kitchen and
recipe lines, and every known food through "New week". On the page I tried editing and deleting
lines after "Freeze it", two tabs, Undo after "New week", a reload, and odd shopping days. I also
ran 30,000 random weeks of freezing, thawing, cooking, moving, answering and correcting. None
panicked, and no press of "Freeze it" added to the list or changed how much a cooked dinner took. A
kitchen of some 780 lines, with 2,300 recipe lines, was planned in seconds. I found no proved claim
to be false.

Each case below was seen on the page, in Chromium. The kitchen's list is begun on Sunday, February
28, 2027, which is the shopping day. Quoted lines are separate lines.

### Bugs, worst first

1. **Editing one of two like lines gives its freezing to the other, or loses it.**
   - The kitchen has "1 lb ground beef, bought Sat" and "1 lb ground beef", and Friday takes "2 lb
     ground beef". Press "Done shopping". On Monday press "Freeze it" on the first row only, and
     then move that line under "Freezer", as "1 lb ground beef".
     *Right:* the other pound is still in the fridge, so it spoils on Tuesday and 1 package is
     bought. README.md says that a line which is moved under "Freezer" is no longer listed as
     frozen.
     *Seen:* both lines show "frozen", nothing will spoil, and there's nothing to buy. Friday's
     dinner gets raw beef three days after its date. Deleting the first line also freezes the
     second.
   - The kitchen has "1 lb ground beef", and Monday and Saturday each take 1 lb. Press "Done
     shopping", and mark Monday cooked. On Wednesday add "1 lb ground beef, bought Mar 3", freeze
     that, and delete the old line, which has been eaten.
     *Right:* the new pound stays frozen, since its line wasn't touched.
     *Seen:* the freezing is gone from under the kitchen, the beef will spoil on Friday, and the
     list has 1 package.
   - An answer moves in the same way. With "some ham, bought Thu" and "some ham", and 8 oz wanted on
     Monday, answer "At least 8 oz" for the first and delete it. The second, for which no answer was
     given, shows "8 oz+", and no ham is bought.

2. **Meat in the fridge never spoils if its line has the word "freezer".** The kitchen has "Fridge"
   and "1 lb ground beef, from the freezer", and Saturday takes 1 lb. It's the same with "1 lb
   ground beef in a freezer bag".
   *Right:* it's under "Fridge" and doesn't say "frozen", so it keeps until about Tuesday.
   *Seen:* it shows "frozen", with no date, and is given to Saturday's dinner. Nothing is bought,
   and nothing will spoil.

3. **A past day of buying or opening can be read as one to come, so old food is fresh.** The kitchen
   has "1 carton milk, bought on the 12th", and Friday takes "2 cups milk".
   *Right:* README.md says that a day after "bought" is in the past, so this is February 12, and the
   milk has spoiled. "Bought on the 15th" does show "past Feb 22".
   *Seen:* no date is shown, and Friday's dinner takes it. Likewise "1 jar salsa, opened on the
   10th" keeps until about Friday.

4. **Leaves, florets and wedges count as whole heads and fruit.** The kitchen has "5 broccoli
   florets", "3 cabbage leaves" and "2 lemon wedges", and Monday takes "2 heads broccoli", "1 head
   cabbage" and "2 lemons".
   *Right:* all three are bought or asked about, since no food is promised beyond what's on hand.
   *Seen:* all three say "have", nothing is bought or asked, and 3 more broccoli will spoil. The
   other way round, a recipe's "12 cabbage leaves" puts 12 heads on the list.

5. **Thawing ignores the weight that the kitchen gives.** The kitchen has "Freezer" and "1 turkey
   (14 lb)", and Friday takes "1 turkey".
   *Right:* README.md gives the fridge a day for each 4 lb, or else thaws it in cold water.
   *Seen:* the one reminder is to move it to the fridge on Thursday. "1 whole chicken (7 lb)" gets
   one day too, though it gets two if the recipe repeats the weight.

6. **Frozen food that "needs thawing" is taken for unfrozen.** The kitchen has "Freezer" and "1 lb
   ground beef, needs thawing" or "1 lb ground beef (not thawed)", and Friday takes 1 lb.
   *Right:* it's frozen, and its amount is asked about. README.md says that those words don't count
   after "needs" or "not".
   *Seen:* it will spoil on Tuesday, and 1 package is bought with no question. Under a heading
   "Freezer (needs thawing):", it's given to Tuesday's dinner with no reminder to thaw it.

7. **"New week" turns one food into another.** The kitchen has "2 lb white rice" and "1 lb rice".
   Press the second in the margin, and read it as brown rice. Carry the week over, and put "2 cups
   white rice" in a dinner.
   *Right:* there are still 2 lb of white rice and 1 lb of brown, and nothing to buy.
   *Seen:* the white rice is written as "2 lb rice", so all 3 lb are brown, and a bag is on the
   list.

8. **Some cuts of steak are read as units.** A dinner takes "2 T-bone steaks" and "4 rib eye
   steaks".
   *Right:* the list has 2 steaks and 4 steaks.
   *Seen:* it has "Steak: 1 package (at least 2 tbsp)" and "Eye steaks: 4 stalks".

9. **A range with two units takes its lower end.** A dinner takes "1 lb to 2 lb ground beef".
   *Right:* 2 packages, since README.md reads a recipe's range as its upper end.
   *Seen:* 1 package, though the margin does say "2 lb is left out". "1 cup - 2 cups rice" takes 1
   cup, with no warning.

### For the owner to decide

README.md names each of these as a limit, or follows it here, but they could hurt someone.

- **Should any line that says "frozen" be frozen?** "1 lb ground beef (can be frozen)" under
  "Fridge" never spoils, and is given to Saturday's dinner. So is "1 lb frozen shrimp" under
  "Thawed:".
- **Should a heading with no colon end the freezer?** After "Freezer", "1 lb ground beef" and
  "Dairy", the milk and salmon that follow are frozen, and Saturday's dinner gets the salmon.
- **Should a later line inherit a freezing?** Freeze "1 lb ground beef, by Tue" on Monday, and
  delete its line. On Wednesday add "1 lb ground beef, by Thu". That never spoils, and "New week"
  carries it under "Freezer".
- **Should moving a frozen line under "Freezer" bring its date back?** Freeze "1 lb ground beef, by
  Tue", and move the line as it stands. It will spoil on Tuesday again, Friday's beef is bought, and
  "New week" drops it.
- **Should thawed meat have "Freeze it"?** "1 lb ground beef, thawed Saturday" can be frozen again
  on Monday, for Friday's dinner, while meat that was ticked as thawed can't.
- **Should "all expired" go for the whole line?** In "1 lb ham, 1 carton milk, all expired", the ham
  is still good, and Thursday's dinner takes it.
- **Should a bare weekday extend raw meat's life?** "1 lb chicken thighs (Thursday)" is given to the
  coming Thursday's dinner, though the line may mean that it was bought last Thursday.
- **Should a dinner that's cooked before its question is answered take nothing?** With "2 steaks, by
  Tue", cook Monday's "1 lb steak". Both steaks are still there to freeze, and are then carried
  over.
- **Should a tick vanish overnight without a word?** After a first "Done shopping", tick 2 packages
  of beef on Monday, for Monday and Tuesday, and press it again on Tuesday. No beef is recorded,
  Monday's dinner "lacked" it, and 1 package is still on the list.
- **Should meat that the page doesn't know have "Freeze it" once it's bought?** Tick Monday's "1 lb
  lamb", and put the dinner off until Thursday, as in the ticket's first case. Its row says "It can
  be frozen." but has no button, and the list buys lamb again.
- **Should a list that's too short carry a warning?** "1 lb ground beef x2" buys 1 lb, and "2 cans
  tomatoes (28 oz)" buys two of 14½ oz. The margin flags neither.
- **Should "New week" keep the lines that it couldn't read?** "2 lb flour, exp 2027/12/26" is
  dropped, and the dialog doesn't say so.
