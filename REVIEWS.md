# Reviews

## January 9, 2027, at d7e8b0b

I read the rules, the readers and most of the views, and tried over 200 wordings of kitchen and
recipe lines, and every known food through "New week". On the page I tried editing and deleting
lines after "Freeze it", two tabs, Undo after "New week", a reload, and odd shopping days. I also
ran 30,000 random weeks of freezing, thawing, cooking, moving, answering and correcting. None
panicked, and no press of "Freeze it" added to the list or changed how much a cooked dinner took. A
kitchen of some 780 lines, with 2,300 recipe lines, was planned in seconds. I found no proved claim
to be false.

Each case below was seen on the page, in Chromium. The kitchen's list is begun on Sunday, February
28, 2027, which is the shopping day. Quoted lines are separate lines.

### Bugs, worst first

1. **Editing one of two like lines gives its freezing to the other, or loses it.**
   - The kitchen has "1 lb ground beef, bought Sat" and "1 lb ground beef", and Friday takes "2 lb
     ground beef". Press "Done shopping". On Monday press "Freeze it" on the first row only, and
     then move that line under "Freezer", as "1 lb ground beef".
     *Right:* the other pound is still in the fridge, so it spoils on Tuesday and 1 package is
     bought. README.md says that a line which is moved under "Freezer" is no longer listed as
     frozen.
     *Seen:* both lines show "frozen", nothing will spoil, and there's nothing to buy. Friday's
     dinner gets raw beef three days after its date. Deleting the first line also freezes the
     second.
   - The kitchen has "1 lb ground beef", and Monday and Saturday each take 1 lb. Press "Done
     shopping", and mark Monday cooked. On Wednesday add "1 lb ground beef, bought Mar 3", freeze
     that, and delete the old line, which has been eaten.
     *Right:* the new pound stays frozen, since its line wasn't touched.
     *Seen:* the freezing is gone from under the kitchen, the beef will spoil on Friday, and the
     list has 1 package.
   - An answer moves in the same way. With "some ham, bought Thu" and "some ham", and 8 oz wanted on
     Monday, answer "At least 8 oz" for the first and delete it. The second, for which no answer was
     given, shows "8 oz+", and no ham is bought.

2. **Meat in the fridge never spoils if its line has the word "freezer".** The kitchen has "Fridge"
   and "1 lb ground beef, from the freezer", and Saturday takes 1 lb. It's the same with "1 lb
   ground beef in a freezer bag".
   *Right:* it's under "Fridge" and doesn't say "frozen", so it keeps until about Tuesday.
   *Seen:* it shows "frozen", with no date, and is given to Saturday's dinner. Nothing is bought,
   and nothing will spoil.

3. **A past day of buying or opening can be read as one to come, so old food is fresh.** The kitchen
   has "1 carton milk, bought on the 12th", and Friday takes "2 cups milk".
   *Right:* README.md says that a day after "bought" is in the past, so this is February 12, and the
   milk has spoiled. "Bought on the 15th" does show "past Feb 22".
   *Seen:* no date is shown, and Friday's dinner takes it. Likewise "1 jar salsa, opened on the
   10th" keeps until about Friday.

4. **Leaves, florets and wedges count as whole heads and fruit.** The kitchen has "5 broccoli
   florets", "3 cabbage leaves" and "2 lemon wedges", and Monday takes "2 heads broccoli", "1 head
   cabbage" and "2 lemons".
   *Right:* all three are bought or asked about, since no food is promised beyond what's on hand.
   *Seen:* all three say "have", nothing is bought or asked, and 3 more broccoli will spoil. The
   other way round, a recipe's "12 cabbage leaves" puts 12 heads on the list.

5. **Thawing ignores the weight that the kitchen gives.** The kitchen has "Freezer" and "1 turkey
   (14 lb)", and Friday takes "1 turkey".
   *Right:* README.md gives the fridge a day for each 4 lb, or else thaws it in cold water.
   *Seen:* the one reminder is to move it to the fridge on Thursday. "1 whole chicken (7 lb)" gets
   one day too, though it gets two if the recipe repeats the weight.

6. **Frozen food that "needs thawing" is taken for unfrozen.** The kitchen has "Freezer" and "1 lb
   ground beef, needs thawing" or "1 lb ground beef (not thawed)", and Friday takes 1 lb.
   *Right:* it's frozen, and its amount is asked about. README.md says that those words don't count
   after "needs" or "not".
   *Seen:* it will spoil on Tuesday, and 1 package is bought with no question. Under a heading
   "Freezer (needs thawing):", it's given to Tuesday's dinner with no reminder to thaw it.

7. **"New week" turns one food into another.** The kitchen has "2 lb white rice" and "1 lb rice".
   Press the second in the margin, and read it as brown rice. Carry the week over, and put "2 cups
   white rice" in a dinner.
   *Right:* there are still 2 lb of white rice and 1 lb of brown, and nothing to buy.
   *Seen:* the white rice is written as "2 lb rice", so all 3 lb are brown, and a bag is on the
   list.

8. **Some cuts of steak are read as units.** A dinner takes "2 T-bone steaks" and "4 rib eye
   steaks".
   *Right:* the list has 2 steaks and 4 steaks.
   *Seen:* it has "Steak: 1 package (at least 2 tbsp)" and "Eye steaks: 4 stalks".

9. **A range with two units takes its lower end.** A dinner takes "1 lb to 2 lb ground beef".
   *Right:* 2 packages, since README.md reads a recipe's range as its upper end.
   *Seen:* 1 package, though the margin does say "2 lb is left out". "1 cup - 2 cups rice" takes 1
   cup, with no warning.

### For the owner to decide

README.md names each of these as a limit, or follows it here, but they could hurt someone.

- **Should any line that says "frozen" be frozen?** "1 lb ground beef (can be frozen)" under
  "Fridge" never spoils, and is given to Saturday's dinner. So is "1 lb frozen shrimp" under
  "Thawed:".
- **Should a heading with no colon end the freezer?** After "Freezer", "1 lb ground beef" and
  "Dairy", the milk and salmon that follow are frozen, and Saturday's dinner gets the salmon.
- **Should a later line inherit a freezing?** Freeze "1 lb ground beef, by Tue" on Monday, and
  delete its line. On Wednesday add "1 lb ground beef, by Thu". That never spoils, and "New week"
  carries it under "Freezer".
- **Should moving a frozen line under "Freezer" bring its date back?** Freeze "1 lb ground beef, by
  Tue", and move the line as it stands. It will spoil on Tuesday again, Friday's beef is bought, and
  "New week" drops it.
- **Should thawed meat have "Freeze it"?** "1 lb ground beef, thawed Saturday" can be frozen again
  on Monday, for Friday's dinner, while meat that was ticked as thawed can't.
- **Should "all expired" go for the whole line?** In "1 lb ham, 1 carton milk, all expired", the ham
  is still good, and Thursday's dinner takes it.
- **Should a bare weekday extend raw meat's life?** "1 lb chicken thighs (Thursday)" is given to the
  coming Thursday's dinner, though the line may mean that it was bought last Thursday.
- **Should a dinner that's cooked before its question is answered take nothing?** With "2 steaks, by
  Tue", cook Monday's "1 lb steak". Both steaks are still there to freeze, and are then carried
  over.
- **Should a tick vanish overnight without a word?** After a first "Done shopping", tick 2 packages
  of beef on Monday, for Monday and Tuesday, and press it again on Tuesday. No beef is recorded,
  Monday's dinner "lacked" it, and 1 package is still on the list.
- **Should meat that the page doesn't know have "Freeze it" once it's bought?** Tick Monday's "1 lb
  lamb", and put the dinner off until Thursday, as in the ticket's first case. Its row says "It can
  be frozen." but has no button, and the list buys lamb again.
- **Should a list that's too short carry a warning?** "1 lb ground beef x2" buys 1 lb, and "2 cans
  tomatoes (28 oz)" buys two of 14½ oz. The margin flags neither.
- **Should "New week" keep the lines that it couldn't read?** "2 lb flour, exp 2027/12/26" is
  dropped, and the dialog doesn't say so.

## January 9, 2027, a second review, at 4bffede

The code is as it was for the review above, so I looked elsewhere, and repeat none of its findings.
I tried over 300 more wordings, mostly of dates, headings, names and alternatives. On the page I
tried typed answers, substitutes, corrections, ticks left for days, reusing a week, printing,
copying, the calendar file, full storage, British dates and a phone's width. 60,000 weeks of
scrambled words gave no panic. In 12,000 random weeks I accepted each offer, answered each question
and carried the week over. Every substitute spared a package, no answer added one, no food kept
longer, and only bug 7 carried too much. In 4 weeks a trade spared nothing, and in 286 a lookalike
name didn't. The eight of those that I read had lines that no cook would write, so I list no bug.

Each case below was seen on the page, in Chromium. The kitchen's list is begun on Sunday, February
28, 2027, which is the shopping day. Quoted lines are separate lines.

### Bugs, worst first

1. **A day of buying that's followed by its weekday makes spoiled meat good.** The kitchen has "1 lb
   ground beef, bought Feb 20 (Saturday)", and Saturday takes 1 lb.
   *Right:* February 20 was a Saturday, so the line gives one day, and README.md counts the beef's
   life from it. Without the brackets it does show "past Feb 22", and a package is bought.
   *Seen:* it shows "by Sat", and Saturday's dinner gets raw beef that's 14 days old. Nothing is
   bought or asked. "Bought yesterday (Saturday)", "bought 3 days ago (Thu)" and "bought last week
   on Thursday" also keep until the coming such day.

2. **Raw tuna in the fridge is taken for canned, and never spoils.** The kitchen has "Fridge" and "1
   lb tuna, raw", and Saturday takes "1 lb tuna".
   *Right:* it's raw fish, so it keeps until about Tuesday, as README.md says of fish with no date.
   *Seen:* it has no date, Saturday's dinner takes it, and nothing will spoil. Unused, "New week"
   carries it under "Cupboard". "1 lb tuna, fresh" has no date either, and nor do "1 lb fresh
   linguine" and "1 lb fresh peas", which is carried as "frozen peas" under "Freezer".
   Correcting it in the margin doesn't help if there's also "3 cans tuna". Those become tuna steaks
   too, spoil on Tuesday, and are dropped by "New week".

3. **Food counts as bought today if its day of buying can't be read.** The kitchen has "1 lb ground
   beef, bought last weekend", and Tuesday takes 1 lb.
   *Right:* it has spoiled. Or else, as README.md says, "Food whose date can't be read is left out,
   and the margin says so."
   *Seen:* it shows "by about Tue", beside a food called "bought last weekend". Tuesday's dinner
   takes it, and nothing is bought or asked. It's the same with "bought 2-20" and "bought in
   January". "1 lb ham, bought a couple of weeks ago" goes to Friday's dinner, though without the
   "of" it's "past Feb 19".

4. **An answer of "half a bag" can be more than the whole bag.** The kitchen has "2 lb bag flour,
   half left", and Monday takes "2.5 lb flour". Answer its question with "half a bag".
   *Right:* there's 1 lb, since the line gives the bag's size, so a bag is bought.
   *Seen:* the flour says "have", and there's nothing to buy. With "1 (6 oz) tub yogurt, opened",
   "half a tub" covers "1½ cups yogurt", which is about four times what's there.

5. **Food under a heading such as "Things to buy:" counts as on hand.** The kitchen has that
   heading and "2 lb ground beef", and Monday takes 2 lb.
   *Right:* 2 packages, as under "To buy:". README.md doesn't count food after "out of", "need" or
   "to buy", "or under such a heading".
   *Seen:* the beef says "have", and nothing is bought or asked. It's the same under "To buy this
   week:", "Need to get:", "Still need:" and "Out of stock:".

6. **A two-digit year beside a month's name is dropped, so expired food is in date.** The kitchen
   has "1 jar mayo, best by Jun '25", and Monday takes "1 cup mayo".
   *Right:* it expired in 2025, so a jar is bought, as it is for "best by JUN 10 2025".
   *Seen:* it shows "by Jun 25", and says "have". So does "best by June 10 last year", with "by Jun
   10". "Best by JUN 10 25" and "exp 10 Jun 24" are asked about, as "the one to use by Jun 10".

7. **Half a tortilla is half a bag, and "New week" makes five out of it.** The kitchen has "5
   tortillas", and Monday takes "3 tortillas" at "1½ times". Carry the week over, and put "5
   tortillas" in a dinner.
   *Right:* half of one is left, so a bag is bought.
   *Seen:* the page writes "½ flour tortillas" and reads that as "½ package". The dinner says
   "have", and there's nothing to buy. Typed in the kitchen, "half a pita" covers "3 pitas".

8. **A food's bones count as the food, and "egg-free" as egg.** The kitchen has "Freezer" and "2 lb
   chicken bones", and Wednesday takes "2 lb chicken breasts".
   *Right:* the breasts are bought, or the parent is asked about the names.
   *Seen:* nothing is bought or asked, and Tuesday's reminder is to thaw "2 lb of chicken breasts".
   Unused, "New week" rewrites the line as "2 lb chicken breasts". It also rewrites "1 bag egg-free
   noodles" as "1 bag egg noodles", and gives that bag to a recipe for egg noodles.

9. **A recipe's "this or that oil" buys the wrong food.** The kitchen has "1 bottle vegetable oil"
   and "1 carton chicken broth". Monday takes "2 tbsp peanut or vegetable oil" and "4 cups chicken,
   beef or vegetable broth".
   *Right:* the list has no more than peanut oil.
   *Seen:* it has a jar of peanuts and "at least 4 cups" of chicken breasts. "1 cup almond or
   coconut milk" buys a bag of almonds, and no milk.

10. **A spelled count is added to the fraction after it.** The kitchen has "two 1/2-lb packages
    ground beef", and Monday takes "2 lb ground beef".
    *Right:* there's 1 lb, so 1 package is bought.
    *Seen:* there's "2½ lb", nothing is bought, and 8 oz will spoil. In a recipe, "Four
    1/2-inch-thick pork chops" puts "5 inches" of pork chops on the list.

11. **A tick passes to another row.** Monday and Saturday each take "2 avocados", so there are two
    rows. Press "Done shopping" on Sunday. On Monday tick Monday's row only, and come back on
    Saturday.
    *Right:* Saturday's row is unticked. README.md says that a row for last night's dinner is gone.
    *Seen:* Saturday's row is ticked, with "1 of 1 in the basket", though nobody has bought those.
    "Done shopping" then records 2 avocados from Monday, which have spoiled, and the row comes back.

12. **A substitute outlives its dinner.** The kitchen has "1 lb ground turkey", and Monday takes "1
    lb ground beef". Accept the turkey. Then empty Monday's dinner, take the turkey out of the
    kitchen, and make Monday "Meatloaf", with "2 lb ground beef".
    *Right:* 2 packages of beef. Nobody accepted a substitute for this dinner, and it spares nothing.
    *Seen:* the list has 2 packages of ground turkey, and no beef. The substitute is back under
    "Decided", where it wasn't listed while the night was empty.

### For the owner to decide

README.md names each of these as a limit, or allows it, but they could hurt someone.

- **Should raw meat with a sauce or a rub have no date?** Under "Fridge", "2 lb spice-rubbed pork
  ribs" goes to Saturday's dinner. It and "1 lb salmon in teriyaki sauce" are carried under
  "Cupboard". "3 lb pot roast" and "2 filet mignon" are bought on Sunday for Saturday, with no
  reminder to freeze them.
- **Should a shared date extend raw meat's life?** In "1 lb chicken thighs and 6 eggs by March 20",
  the chicken keeps for 20 days.
- **Should a package that a dinner opens keep its label's date?** Monday takes 4 oz of "1 lb ham,
  exp Apr 1", and "New week" carries "12 oz ham, by Apr 1". Ham that's listed as opened keeps five
  days.
- **Should home-cooked food be taken for the bought kind?** "1 quart chicken stock, homemade" has no
  date, and is carried under "Cupboard". "3 cups mashed potatoes" are carried as "3 cups potatoes".
- **Should a heading inside the freezer end it?** After "Freezer:" and "Meat:", "1 lb ground beef"
  is unfrozen, and Tuesday's dinner has no reminder to thaw it.
- **Should the shop's size be that of what's already at home?** With "2 cans diced tomatoes", setting
  the list's cans to 28 oz nearly doubles the kitchen's too. A recipe's "1 (29 oz) can pumpkin" is
  covered by any "1 can pumpkin", and "3 packets soy sauce" are three bottles.
- **Should answers last through "Count from today"?** Answer "At least 2 cups" for "some rice". A
  week later, move the shopping day on and count from today. The rice is promised again, unasked.
- **Should a substitute stand once there's none of it?** Accept "some ground turkey" for beef, and
  then answer "None". The list buys turkey, and not the recipe's beef.
- **Should a 32 oz carton of broth be 4 cups?** It's read as a weight, so "1 (32 oz) carton chicken
  broth" is 3½ tbsp short of "4 cups", and another carton is bought.
