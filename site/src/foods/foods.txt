// The foods that the page knows, under their aisles. Each line has four columns:
//   its picture and names | how it's sold | days that it keeps | grams in a cup, a piece and so on
// The first name is the one that's shown. A unit that isn't listed is never converted.

# produce
🍎 apples | 1 | 21 | piece 180, cup 125
🥬 arugula, rocket | 5 oz bag | 5 | cup 20, handful 20
🌿 asparagus | 1 bunch | 4 | bunch 454, piece 18, stalk 18, cup 134
🥑 avocados | 1 | 4 | piece 150, cup 150
🍌 bananas | 1 | 5 | piece 118, cup 225
🌿 fresh basil, basil | 1 oz package | 5 | cup 24, bunch 56, leaf 0.5, sprig 3, handful 12
🫑 bell peppers, red peppers, green peppers, yellow peppers, red bell peppers, green bell peppers, yellow bell peppers, sweet peppers, capsicums, fresh peppers | 1 | 8 | piece 150, cup 150
🥬 bok choy, pak choi | 1 head | 4 | head 200, piece 200, cup 70
🥦 broccoli, broccoli florets, broccoli crowns | 1 head | 6 | head 400, piece 400, bunch 600, cup 90
🥬 brussels sprouts | 1 lb bag | 7 | piece 19, cup 88
🎃 butternut squash | 1 | 30 | piece 1000, cup 140
🥬 cabbage, green cabbage, white cabbage | 1 head | 21 | head 900, piece 900, cup 80
🥕 carrots | 1 lb bag | 21 | piece 61, cup 128
🥦 cauliflower, cauliflower florets | 1 head | 7 | head 600, piece 600, cup 107
🥬 celery, celery ribs | 1 bunch | 14 | bunch 450, head 450, stalk 40, stick 40, piece 40, cup 101
🍅 cherry tomatoes, grape tomatoes | 1 pint carton | 6 | piece 17, cup 149
🌿 cilantro, fresh coriander, coriander leaves | 1 bunch | 6 | bunch 60, cup 20, sprig 2, handful 12
🥒 cucumbers, english cucumbers | 1 | 6 | piece 300, cup 120
🌿 fresh dill, dill | 1 oz package | 6 | cup 16, bunch 28, sprig 1
🍆 eggplants, aubergines | 1 | 6 | piece 450, cup 82
🧄 garlic | 1 head | 60 | head 50, clove 5, cup 240
🫚 ginger, ginger root | 3 inch | 21 | inch 12, piece 24, cup 96
🫛 green beans, string beans, french beans | 12 oz bag | 6 | cup 110
🌱 green onions, scallions, spring onions | 1 bunch | 7 | bunch 105, piece 15, stalk 15, cup 100
🌶️ jalapeños, jalapeño peppers | 1 | 10 | piece 25, cup 90
🥬 kale, cavolo nero | 1 bunch | 6 | bunch 200, cup 25, handful 25
🌱 leeks | 1 | 10 | piece 90, cup 90
// A cup of lemon or lime is a cup of juice, so its weight is that of the fruit that it takes.
🍋 lemons, lemon juice | 1 | 21 | piece 96, cup 510
🍋 limes, lime juice | 1 | 21 | piece 66, cup 525
🥬 lettuce, romaine, romaine lettuce, iceberg lettuce, cos lettuce | 1 head | 7 | head 400, piece 400, cup 50, leaf 15
🌿 fresh mint, mint | 1 oz package | 6 | cup 24, bunch 28, sprig 2, leaf 0.3, handful 12
🍄 mushrooms, button mushrooms, cremini mushrooms, white mushrooms, chestnut mushrooms | 8 oz box | 5 | piece 18, cup 70
🧅 onions, yellow onions, white onions, brown onions | 1 | 30 | piece 150, cup 150
🍊 oranges | 1 | 21 | piece 140
🌿 fresh oregano | 1 oz package | 7 | cup 32, sprig 1
🌿 fresh parsley, parsley, flat leaf parsley, italian parsley | 1 bunch | 7 | bunch 60, cup 40, sprig 2, handful 12
🥔 potatoes, russet potatoes, yukon gold potatoes, baking potatoes | 5 lb bag | 30 | piece 200, cup 150
🧅 red onions | 1 | 30 | piece 150, cup 150
🌿 fresh rosemary, rosemary | 1 oz package | 10 | cup 28, sprig 2
🥗 salad greens, mixed greens, salad, spring mix | 5 oz bag | 4 | cup 30, handful 25
🧅 shallots | 1 | 30 | piece 40, cup 160
🫛 snap peas, sugar snap peas, snow peas, mangetout | 8 oz bag | 5 | cup 80
🥬 spinach | 5 oz bag | 5 | cup 28, handful 28, bunch 280
🍓 strawberries | 1 lb box | 4 | piece 15, cup 150
🍠 sweet potatoes | 1 | 21 | piece 220, cup 133
🌿 fresh thyme | 1 oz package | 10 | cup 38, sprig 1
🍅 tomatoes, fresh tomatoes, roma tomatoes, plum tomatoes | 1 | 5 | piece 120, cup 180
🥒 zucchini, courgettes | 1 | 5 | piece 200, cup 124

# meat
🥓 bacon | 12 oz package | 7 | slice 28, piece 28
🥩 stewing beef, beef chuck, chuck roast, stew meat, beef stew meat | 1 lb package | 3 |
🍗 chicken breasts, chicken | 1.5 lb package | 2 | piece 226
🍗 chicken drumsticks, drumsticks | 2 lb package | 2 | piece 113
🍗 chicken thighs | 1.5 lb package | 2 | piece 113
🍗 whole chicken, roasting chicken | 1 | 2 | piece 1800
🌭 chorizo | 8 oz package | 14 |
🐟 white fish, cod, haddock, tilapia | 1 lb package | 2 | piece 151
🥩 ground beef, beef mince, minced beef, mince, hamburger, hamburger meat, ground chuck | 1 lb package | 2 |
🍗 ground chicken, chicken mince, minced chicken | 1 lb package | 2 |
🥩 ground pork, pork mince, minced pork | 1 lb package | 2 |
🍗 ground turkey, turkey mince, minced turkey | 1 lb package | 2 |
🍖 ham | 8 oz package | 5 | slice 28, cup 140
🍖 pork chops | 1.5 lb package | 3 | piece 170
🍖 pork tenderloin | 1 | 3 | piece 500
🐟 salmon | 12 oz package | 2 | piece 170
🌭 sausages, italian sausages, pork sausages, sausage links | 1 lb package | 2 | piece 90
🦐 shrimp, prawns | 1 lb bag | 2 |
🥩 steak, flank steak, sirloin, sirloin steak, skirt steak | 1 lb package | 3 |
🐟 tuna steaks, fresh tuna, raw tuna, frozen tuna, tuna fillets | 12 oz package | 2 | piece 170

# dairy
🧈 butter | 1 lb box | 60 | stick 113.4, cup 226.8
🥛 buttermilk | 1 quart carton | 14 | cup 245
🧀 cheddar, cheddar cheese | 8 oz block | 28 | cup 113, slice 21, handful 28
🧀 cheese | 8 oz block | 28 | cup 113, slice 21, handful 28
🧀 cream cheese | 8 oz block | 21 | cup 226.8
🥚 eggs, egg yolks, egg whites | 12 piece carton | 28 | piece 50
🧀 feta, feta cheese | 6 oz tub | 14 | cup 150
🥣 Greek yogurt, plain greek yogurt | 16 oz tub | 10 | cup 226.8
🥛 half and half | 1 pint carton | 10 | cup 242
🥛 heavy cream, whipping cream, heavy whipping cream, double cream, cream | 1 pint carton | 10 | cup 238
🥛 milk, skim milk | 0.5 gallon carton | 7 | cup 244
🧀 Monterey Jack, monterey jack cheese, jack cheese | 8 oz block | 28 | cup 113
🧀 mozzarella, mozzarella cheese | 8 oz bag | 14 | cup 113
🧀 Parmesan, parmesan cheese, parmigiano, parmigiano reggiano, parm | 6 oz block | 60 | cup 90
🧀 pecorino, pecorino romano, romano cheese | 6 oz block | 60 | cup 90
🧀 ricotta, ricotta cheese | 15 oz tub | 7 | cup 246
🥣 sour cream, soured cream | 8 oz tub | 14 | cup 226.8
🧊 tofu, firm tofu | 14 oz block | 14 | cup 250
🥣 yogurt, plain yogurt, natural yogurt | 32 oz tub | 10 | cup 245

# bakery
🥖 baguettes, french bread | 1 | 2 | piece 280, loaf 280
🍞 bread, sandwich bread, white bread, wheat bread | 20 slice loaf | 6 | slice 30
🍔 burger buns, hamburger buns, buns | 8 piece bag | 6 |
🌮 corn tortillas | 24 piece bag | 21 |
🌯 flour tortillas, tortillas, wraps | 10 piece bag | 14 |
🫓 naan, naan bread | 4 piece package | 6 |
🫓 pitas, pita bread, pitta | 6 piece bag | 6 |
🍕 pizza dough | 1 lb bag | 4 | piece 453

# cans
🫘 black beans, canned black beans | 15 oz can | 365 | cup 283
🥣 beef broth, beef stock | 1 quart carton | 365 | cup 240
🥫 canned tomatoes, diced tomatoes, chopped tomatoes, crushed tomatoes, canned plum tomatoes | 14.5 oz can | 365 | cup 240
🫒 capers | 3.5 oz jar | 365 | cup 136
🥣 chicken broth, chicken stock | 1 quart carton | 365 | cup 240
🫘 chickpeas, chick peas, garbanzos, garbanzo beans | 15 oz can | 365 | cup 283
🥥 coconut milk | 13.5 oz can | 365 | cup 226
🌽 canned corn | 15 oz can | 365 | cup 240
🍛 curry paste, red curry paste, thai red curry paste | 4 oz jar | 365 | cup 256
🐟 fish sauce | 7 floz bottle | 365 | cup 288
🍯 honey | 12 oz jar | 365 | cup 340
🌶️ hot sauce, sriracha | 5 floz bottle | 365 | cup 240
🍅 ketchup | 20 oz bottle | 365 | cup 272
🫘 kidney beans, red kidney beans | 15 oz can | 365 | cup 283
🍁 maple syrup | 8 floz bottle | 365 | cup 315
🍝 marinara, marinara sauce, pasta sauce, spaghetti sauce | 24 oz jar | 365 | cup 250
🥚 mayonnaise, mayo | 15 floz jar | 365 | cup 220
🫙 mustard, dijon, dijon mustard | 8 oz jar | 365 | cup 250
🫒 olives, black olives, kalamata olives | 6 oz jar | 365 | cup 135, piece 4
🥜 peanut butter | 16 oz jar | 365 | cup 258
🌿 pesto, basil pesto | 6 oz jar | 365 | cup 250
🫘 pinto beans | 15 oz can | 365 | cup 283
🍅 salsa | 16 oz jar | 365 | cup 260
🍶 soy sauce, soya sauce | 10 floz bottle | 365 | cup 255
🍶 tamari | 10 floz bottle | 365 | cup 255
🥫 tomato paste, tomato puree | 6 oz can | 365 | cup 262
🥫 tomato sauce, passata | 15 oz can | 365 | cup 245
🐟 tuna, canned tuna | 5 oz can | 365 |
🥣 vegetable broth, vegetable stock, veggie broth, veggie stock, veg stock | 1 quart carton | 365 | cup 240
🫘 white beans, cannellini beans, cannellini, navy beans | 15 oz can | 365 | cup 283
🍶 Worcestershire sauce, worcestershire | 10 floz bottle | 365 | cup 275

# dry
🥜 almonds | 6 oz bag | 365 | cup 143
🍞 breadcrumbs, bread crumbs | 15 oz box | 365 | cup 108
🍚 brown rice | 2 lb bag | 365 | cup 190
🍬 brown sugar, light brown sugar, dark brown sugar | 2 lb bag | 365 | cup 213
🥜 cashews | 8 oz bag | 365 | cup 137
🌽 cornstarch, cornflour, corn starch | 16 oz box | 365 | cup 120
🌾 couscous | 10 oz box | 365 | cup 173
🍜 egg noodles, noodles | 12 oz bag | 365 |
🌾 flour, all purpose flour, plain flour, white flour | 5 lb bag | 365 | cup 125
🫘 lentils, green lentils, brown lentils, dried lentils | 1 lb bag | 365 | cup 192
🍝 linguine | 1 lb box | 365 |
🍝 macaroni, elbow macaroni | 1 lb box | 365 | cup 113
🌾 oats, rolled oats, oatmeal | 18 oz tub | 365 | cup 85
🍝 orzo | 1 lb box | 365 | cup 180
🍞 panko, panko breadcrumbs, panko bread crumbs | 8 oz box | 365 | cup 56
🍝 pasta, dried pasta | 1 lb box | 365 |
🥜 peanuts | 8 oz jar | 365 | cup 146
🍝 penne, penne pasta | 1 lb box | 365 | cup 100
🌾 quinoa | 12 oz bag | 365 | cup 170
🫘 red lentils | 1 lb bag | 365 | cup 192
🍚 rice, white rice, long grain rice, long grain white rice, basmati, basmati rice, jasmine rice | 2 lb bag | 365 | cup 185
🍜 rice noodles | 8 oz package | 365 |
🍝 rigatoni | 1 lb box | 365 |
🍝 spaghetti, dried spaghetti | 1 lb box | 365 |
🍬 sugar, white sugar, granulated sugar, caster sugar | 4 lb bag | 365 | cup 200
🌮 taco shells | 12 piece box | 365 |
🥜 walnuts | 8 oz bag | 365 | cup 113

# spices
🍎 apple cider vinegar, cider vinegar | 16 floz bottle | 365 | cup 240
🧂 baking powder | 8 oz can | 365 | cup 220
🧂 baking soda, bicarbonate of soda | 1 lb box | 365 | cup 220
🍇 balsamic vinegar, balsamic | 8 floz bottle | 365 | cup 255
🍃 bay leaves, bay | 20 piece jar | 365 | piece 0.2, leaf 0.2
🧂 black pepper, pepper, ground pepper, ground black pepper, peppercorns | 3 oz jar | 365 | cup 110
🌶️ cayenne, cayenne pepper | 1.5 oz jar | 365 | cup 85
🌶️ chili powder | 2.5 oz jar | 365 | cup 128
🫙 cinnamon, ground cinnamon | 2.4 oz jar | 365 | cup 125
🫙 ground coriander, coriander | 1.5 oz jar | 365 | cup 86
🫙 cumin, ground cumin | 1.5 oz jar | 365 | cup 100
🍛 curry powder | 1.8 oz jar | 365 | cup 100
🍃 dried basil | 0.6 oz jar | 365 | cup 34
🍃 dried dill | 0.5 oz jar | 365 | cup 48
🍃 dried oregano, oregano | 0.75 oz jar | 365 | cup 48
🍃 dried parsley | 0.5 oz jar | 365 | cup 24
🍃 dried rosemary | 0.75 oz jar | 365 | cup 56
🍃 dried thyme, thyme | 0.75 oz jar | 365 | cup 48
🍛 garam masala | 1.7 oz jar | 365 | cup 100
🧄 garlic powder | 3 oz jar | 365 | cup 150
🫙 ground ginger | 1.5 oz jar | 365 | cup 86
🍃 Italian seasoning, mixed herbs | 0.75 oz jar | 365 | cup 48
🫙 nutmeg, ground nutmeg | 1.1 oz jar | 365 | cup 106
🫒 olive oil, virgin olive oil, evoo | 500 ml bottle | 365 | cup 216
🧅 onion powder | 2.6 oz jar | 365 | cup 115
🌶️ paprika, sweet paprika | 2.1 oz jar | 365 | cup 110
🌶️ red pepper flakes, chili flakes, crushed red pepper | 1.5 oz jar | 365 | cup 86
🍷 red wine vinegar | 12 floz bottle | 365 | cup 240
🍶 rice vinegar, rice wine vinegar | 12 floz bottle | 365 | cup 240
🧂 salt, kosher salt, sea salt, table salt | 26 oz box | 365 | cup 288
🍶 sesame oil, toasted sesame oil | 5 floz bottle | 365 | cup 218
🫙 sesame seeds | 2 oz jar | 365 | cup 144
🌶️ smoked paprika | 1.75 oz jar | 365 | cup 110
🌮 taco seasoning | 1 oz package | 365 | cup 150
🫙 turmeric, ground turmeric | 1.8 oz jar | 365 | cup 144
🌻 vegetable oil, canola oil, sunflower oil, neutral oil, cooking oil, oil | 24 floz bottle | 365 | cup 218
🍶 white vinegar, vinegar | 16 floz bottle | 365 | cup 240

# frozen
🌽 frozen corn, corn, sweetcorn, sweet corn, corn kernels | 1 lb bag | 365 | cup 140
🫛 edamame | 12 oz bag | 365 | cup 155
🫛 frozen peas, peas, green peas | 1 lb bag | 365 | cup 140
🥬 frozen spinach | 10 oz box | 365 | cup 156

# tap
💧 water, tap water, hot water, pasta water, ice, ice water | 1 cup | 365 |
