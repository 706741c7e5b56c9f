2 goat: bakery stores station wait wait wait wait gramophone farm hay barn mill green home, mrs_bunce; school mill fiddler barn mill school home; bakery wait wait wait wait wait cake stores lanterns green mill barn mill school home, greasepaint; -; green church wait wait wait wait wait trestle green mill oats barn mill green home
2 raft: green stores wait wait wait wait rope lanterns station church barn church trestle barn mill school home, pip; green mill wait planks fiddler barn church green home, oats; bakery wait wait wait wait wait cake stores station gramophone church barn mill green home; -; -
3 raft: green mill fiddler barn church wait wait wait trestle barn church green home, oats; bakery cake green stores lanterns bakery green church barn mill school home; bakery stores station wait wait wait gramophone church barn church green home, barrels; -; -
3 circus: green mill fiddler barn mill green home; bakery cake stores lanterns green mill barn church green home; green church tent station wait wait wait gramophone farm barn church trestle barn church green home, barrels; school drum green church barn church green school home; -
4 goat: bakery wait wait wait wait wait cake green mill fiddler barn church green school home; bakery green mill oats school green stores wait lanterns green mill barn mill school green home; green stores pip station gramophone farm barn mill green school home, mrs_bunce; -; green church trestle green bakery buns green mill barn mill green home
4 circus: bakery stores wait wait wait wait wait lanterns green mill fiddler barn mill school green home, pip; green church trestle barn church green school home, tent; green school drum green bakery wait wait cake green church barn church green home; bakery stores greasepaint station gramophone church barn church green home; -
5 goat: green mill fiddler barn church trestle station wait wait gramophone farm barn church green home; bakery cake green mill barn farm station stores wait lanterns green mill oats barn mill green home, greasepaint; bakery stores station farm hay barn mill green bakery buns green mill barn mill green home; -; -
5 raft: green church station barrels stores wait wait wait wait lanterns green church barn mill green home, greasepaint; bakery cake green mill fiddler barn mill wait wait wait planks barn church green school home; green church trestle station wait wait wait wait gramophone church barn mill school home, tent; -; -
6 raft: bakery cake stores station gramophone church barn church green school home, barrels; green church trestle station stores wait wait wait lanterns green mill barn church green home, tent; school mill fiddler barn church green stores rope green mill barn mill green home; -; -
6 circus: green church trestle barn church wait wait tent barn mill green bakery home; school drum green stores wait wait wait wait lanterns station farm barn church green home, pip; green bakery cake stores station gramophone church barn mill school home; school mill fiddler barn mill school home; -
7 goat: bakery stores station gramophone farm barn church wait wait wait trestle barn church green school home, mrs_bunce; green bakery wait wait wait wait cake green mill barn mill green home, buns; green stores wait wait wait wait lanterns green mill fiddler barn mill school home; -; -
7 circus: green church station gramophone church barn mill school home, mrs_bunce; bakery green mill wait wait wait wait fiddler school green church trestle barn church green home; green bakery stores wait wait wait lanterns pip station farm barn church green home; green bakery wait wait wait wait cake green church barn church green home, greasepaint; -
8 goat: school green mill wait wait wait fiddler barn mill green home, oats; bakery cake stores lanterns station farm barn mill school green home, greasepaint; green church trestle station gramophone farm barn mill school home; -; -
8 raft: green church station gramophone church barn mill school home, barrels; bakery stores lanterns bakery cake green mill barn mill school home; green church trestle barn mill wait wait fiddler barn church green home; -; -
9 raft: bakery wait wait wait wait wait cake green church trestle barn mill planks barn church green home, pip; school mill fiddler barn farm station stores wait pip lanterns bakery green church barn church green home; bakery stores pip station gramophone farm barn mill school home; -; -
9 circus: green church wait wait wait wait wait wait trestle barn church green home, tent; green mill fiddler barn mill green home; bakery wait wait wait wait wait cake stores lanterns green church barn church green home, greasepaint; green stores greasepaint station gramophone church barn church green home; -
10 goat: green stores station gramophone stores wait wait wait lanterns station church barn church green home, pip; school mill wait wait wait wait wait wait fiddler barn farm hay barn mill school home, oats; bakery cake green mill barn mill school home; -; green church trestle green stores pip station farm barn mill school home
10 circus: school mill wait wait wait wait wait wait fiddler barn church green home, oats; green stores wait wait wait wait wait lanterns station farm barn church green home, greasepaint; bakery cake green church trestle barn church green home; -; bakery green stores station gramophone farm barn mill green home
11 goat: green mill wait wait wait wait wait wait fiddler barn mill school green home, oats; bakery wait wait wait wait wait wait cake stores station gramophone farm barn mill green home, buns; green church trestle barn church green stores wait wait lanterns station farm hay barn mill green home; -; -
11 raft: bakery wait wait wait wait wait cake green mill barn mill green home, pip; bakery stores wait wait wait wait wait wait pip lanterns green mill barn mill green home; green church trestle station wait wait wait wait wait gramophone church barn church green home; bakery green mill wait wait wait wait wait wait fiddler planks barn church green home; -
12 raft: green stores wait lanterns bakery wait wait cake green church barn mill school home; bakery green church station wait wait wait wait gramophone church trestle barn church green home; green mill wait wait wait wait planks fiddler barn church green school home; -; -
12 circus: bakery wait wait wait wait wait cake green mill barn mill green home, pip; school mill wait wait wait wait wait fiddler barn church trestle barn church green home, oats; school drum green church station wait wait wait gramophone farm barn church green home, barrels; green stores lanterns green church tent barn church green home; -
13 goat: green church wait wait wait wait wait trestle barn mill green home, tent; school mill wait wait wait wait wait wait fiddler barn mill green home, oats; bakery cake green mill barn mill green home; bakery stores wait wait wait wait lanterns station farm barn mill green home, greasepaint; green bakery stores station farm wait hay station gramophone farm barn mill green home
13 circus: green mill wait wait wait wait wait wait fiddler barn church green home, oats; green church wait wait wait wait wait trestle barn church green home, tent; green bakery cake stores station wait wait wait gramophone church barn church green home, drum; bakery stores wait wait wait wait lanterns green church barn church green home; -
14 goat: bakery stores wait wait wait wait lanterns green mill oats barn mill school home, greasepaint; green mill fiddler barn mill school home; bakery stores station wait wait wait wait gramophone church trestle barn mill school home; bakery cake green church barn church green home, pip; -
14 raft: green stores pip station wait wait wait wait gramophone church barn mill green home, barrels; bakery cake green mill fiddler barn church green home; bakery stores wait wait wait wait lanterns rope station church barn church trestle barn mill school home; -; -
15 raft: green church trestle barn mill school home; green bakery wait wait wait wait wait cake stores lanterns green mill barn church green home; bakery stores station gramophone church barn mill green home; green mill fiddler planks barn church green bakery home; -
15 circus: bakery wait wait wait wait wait wait cake green church barn mill school home, buns; green mill fiddler barn church wait trestle barn church green home, tent; bakery stores station gramophone stores wait wait wait lanterns station church barn church green home; -; -
16 goat: green church trestle barn mill wait wait wait wait oats barn church green home; bakery stores lanterns bakery wait wait wait cake green mill barn mill school home, greasepaint; school mill fiddler barn church green home; green church station gramophone farm barn mill school home; -
16 circus: green church trestle barn mill green stores wait greasepaint bakery cake green mill barn church green home; bakery stores wait lanterns station farm barn church green bakery home, greasepaint; school mill fiddler green stores station gramophone farm barn church green home; -; -
17 goat: bakery stores lanterns station gramophone farm barn church wait wait trestle barn church green home; bakery wait wait wait wait wait cake green mill barn church green home, pip; bakery buns green mill wait wait wait wait fiddler barn mill school home, oats; -; -
17 raft: green stores lanterns bakery wait wait wait cake green church barn mill green bakery home; green stores station gramophone church wait wait wait wait wait trestle barn church green home; school mill wait wait wait wait wait fiddler planks barn mill green home; -; -
18 raft: bakery stores station wait wait wait gramophone church barn church green home, barrels; bakery cake stores lanterns station church barn church wait wait trestle barn church green home, rope; green school mill wait wait wait planks fiddler barn church green home; -; -
18 circus: school mill wait wait wait wait fiddler barn church green home, oats; school drum home green church tent barn farm station gramophone church barn church green home; bakery cake stores lanterns station farm barn church green home; -; bakery stores pip station church wait wait wait wait trestle barn church green home
19 goat: green stores lanterns bakery wait wait wait cake green church barn mill green bakery home; school mill wait wait wait wait wait fiddler barn mill school home, oats; green church station gramophone farm hay barn mill school home; green church trestle barn mill school home; -
19 circus: school mill wait wait wait wait wait fiddler barn church green home, oats; green church trestle barn church green home, tent; green stores lanterns station church barn church green home; bakery stores station gramophone stores bakery wait cake green church barn church green bakery home, pip; -
20 goat: green church trestle green mill wait wait wait wait oats barn mill school green home, hay; bakery wait wait wait wait wait wait cake stores station gramophone farm barn mill green home, buns; green mill fiddler barn mill school home; bakery stores wait wait wait wait wait lanterns pip station farm barn mill school home; -
20 raft: green mill fiddler barn church station wait wait wait gramophone farm barn mill green home; bakery wait wait wait wait wait cake stores lanterns bakery green church barn mill school home; school mill planks barn church trestle barn church green home, tent; -; -
21 raft: green mill fiddler barn church wait wait trestle barn church station barrels church barn church green home; school green church station gramophone church barn mill school home, barrels; bakery green stores lanterns bakery wait wait cake green church barn church green home; -; -
21 circus: bakery wait wait wait wait wait cake stores green church barn church green home, greasepaint; school mill fiddler green stores lanterns station farm barn church green home; green church wait wait wait wait trestle barn church green home; green church tent station gramophone farm barn church green home; -
22 goat: school mill fiddler school green church wait wait trestle barn mill school green home, tent; green bakery cake green school mill wait oats barn mill green home, pip; green stores station gramophone farm barn mill green home; bakery stores wait wait wait wait wait wait lanterns green mill barn mill school home; -
22 circus: green church tent barn church green home; school mill fiddler green church wait wait trestle barn church green home; green bakery cake green stores station gramophone farm barn church green home, barrels; green stores wait wait wait wait wait wait lanterns station farm barn church green home; -
23 goat: green church wait wait wait wait trestle barn mill school home, tent; green mill fiddler barn mill school home, oats; bakery stores lanterns bakery cake green mill barn mill school home, buns; school green church station gramophone farm hay barn mill green home; -
23 raft: school mill planks fiddler barn mill green school home; school green stores lanterns bakery cake green mill barn mill green home; green church station gramophone church barn mill green home; green church wait wait wait wait trestle barn mill school home; -
24 raft: green church trestle station wait wait wait wait wait gramophone church barn mill green bakery home, barrels; green mill fiddler barn church station stores pip bakery cake green mill barn church green home; -; bakery stores lanterns green mill barn church green home; -
24 circus: bakery stores station wait wait wait wait wait gramophone farm barn church green home, barrels; bakery green mill fiddler school green church wait tent barn church green home; green church trestle green bakery wait wait cake green mill barn church green home; bakery stores lanterns station farm barn church green home; -
25 goat: bakery cake green mill barn church green home; green stores lanterns station church trestle barn church green home, pip; green mill oats barn farm hay barn mill fiddler barn mill green home; bakery stores station wait wait wait gramophone farm barn mill green home; -
25 circus: green stores station wait wait wait gramophone farm barn church green home, barrels; bakery cake stores lanterns station church barn church wait wait tent barn church green home; green church trestle barn church green home, tent; school mill wait wait wait wait fiddler barn mill school home; -
26 goat: green church trestle barn mill school home; bakery cake stores lanterns green mill barn farm wait wait hay barn mill green home; green church station wait wait wait wait wait wait gramophone farm barn mill school home, barrels; green mill fiddler barn mill green home; -
26 raft: bakery cake stores station wait wait wait wait gramophone church barn mill planks barn mill school home, pip; bakery stores lanterns pip green church barn mill green home; green church trestle barn mill school home; green mill fiddler barn mill green home; -
27 raft: school mill fiddler planks barn mill school home, planks; school green stores lanterns bakery wait wait cake green mill barn mill green home; school green stores station wait wait wait gramophone church trestle barn mill school home, mrs_bunce; -; -
27 circus: green mill fiddler green stores lanterns station church barn mill school home, pip; school drum green church tent barn church green home; green bakery wait wait wait wait cake stores station gramophone church barn church green home; green church wait wait wait wait wait wait trestle barn church green home, tent; -
28 goat: bakery cake green mill wait wait wait wait wait fiddler barn mill school home, oats; green church station gramophone farm barn mill green home, barrels; green church wait wait wait wait wait trestle station farm hay barn mill school home, tent; bakery stores wait wait wait wait wait pip lanterns station farm barn mill school home; -
28 circus: green mill wait wait wait wait wait wait fiddler barn church trestle barn church green home, oats; green church tent green bakery stores wait wait lanterns station church barn church green home, greasepaint; school drum home bakery cake green church barn church green home; bakery stores greasepaint station gramophone farm barn church green home; -
29 goat: green mill oats barn church wait wait trestle barn mill fiddler barn mill green home, tent; bakery cake stores lanterns green mill barn farm hay barn mill green home; bakery stores station gramophone farm barn mill school home; -; -
29 raft: green stores wait wait lanterns station gramophone church barn mill school home, greasepaint; green mill wait wait wait wait wait wait fiddler barn church trestle barn mill school home, tent; bakery cake green mill barn church green home; -; -
30 raft: bakery stores station barrels church barn mill wait wait wait fiddler planks barn church green home; green church trestle station wait wait wait gramophone farm barn mill school home; bakery cake stores wait wait wait wait lanterns station church barn church green home; -; -
30 circus: bakery stores wait wait wait wait lanterns pip green church barn church tent barn church green home, pip; bakery cake stores station wait wait wait gramophone farm barn church green home; school drum green church trestle barn mill wait fiddler barn church green home, tent; -; -
