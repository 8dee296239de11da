# Reviews

## 2027-01-08, of a9c0140

### What was tried

- The built page in Chromium: bans that are typed, pasted, repeated, corrected or entered through an IME; both cleanups; double clicks; Undo; two tabs; Back with a dialog open; a phone's width; full storage; and restoring a backup that's too large to save.
- About 50 titles in several scripts through Clean up banned words, and 450,000 random ones, with invisible characters and apostrophes, through it and through Remove word. Nothing panicked, and Remove word never took a second word.
- Pasted lists with odd commas and numbers, and change sheets with cells that look like formulas, numbers and dates.
- Books of up to 30 apps, 175 markets, 10,000 phrases and 500 bans, in Latin, Cyrillic and Greek letters.

None of it broke a claim.

### Bugs, worst first

**1. Double-clicking a ban to correct it lifts a different ban.**

- Input: in the examples, open Drift's Banned words, which has "free", "cure" and "best". Double-click the word "cure", type "cures" and press Enter. In a test run with `--browser`, `tab.double_click(css(".chip span", text: "cure"))` and then `tab.press("enter")` is enough.
- Right answer: "cure" becomes "cures", as it does after a single click, or else nothing changes. Either way "best" stays banned, since nobody chose to lift it, and SPEC.md says that no proposal includes a word that the client has banned.
- What it did: it ignored the typing, and saved the bans as "free" and "cure". The chip for "best" went, and only a screen reader was told. With the same bans, the title "Drift" and the phrase "best sleep", it then proposed the keywords "best,sleep". Undo brings the ban back, if you notice before a reload.

**2. Phrases freezes for minutes when the phrases aren't in ASCII and the client has many bans.**

- Input: one app with 10 listings and 175 markets. It has 1,000 phrases of two or three Cyrillic words, most of them not covered, each wanted in every market, as Add phrases has it by default. The client bans 300 Cyrillic words. Open Phrases, and then change one phrase's score.
- Right answer: seconds. The same book, letter for letter in ASCII, takes 5 s to open Phrases and 7 s to save the score.
- What it did: the page was frozen for 135 s, and then for 119 s more. With Greek words, 40 listings and only 50 bans, Phrases and Export each took 74 s. It shows in smaller books too: 500 phrases, 20 markets and 100 bans took 8 s in Greek, 4 s in Cyrillic and 0.5 s in ASCII.

**3. Removing a word can leave two marks together, or take a space that should stay.** It's small, and is the same by Remove word and by Clean up banned words. README.md says that of two marks with at most spaces between, the first goes.

| Input, less "Free" | Right answer | What it did |
|-|-|-|
| "Rain, Free & Wind", with an invisible direction mark (U+200E or U+200F) just before "Free", as text that's pasted from a Hebrew or Arabic document can have | "Rain & Wind", as it is without that mark | What reads as "Rain,  & Wind". The change sheet isn't refused. |
| "Drift -- Free Sleep" | "Drift - Sleep" or "Drift -- Sleep", since no rule takes the space before a dash | "Drift- Sleep" |

### For the owner to decide

Each of these was seen. They follow README.md, or fall in a gap that it names, but could hurt a user.

1. **Should Clean up banned words take a whole run of Japanese, Chinese, Thai or Korean?** With "無料" banned, it empties the subtitle "無料で眠れる睡眠アプリ", which counts as one word. With "free" banned it empties "Freedomアプリ", though it allows "Freedom". The preview shows this, but you can only confirm everything or cancel.
2. **Should it take a different word that has the same capitals?** A ban on the Turkish "sik" takes "Sık" out of "Sık Kullanılanlar", and the keyword "sık". A ban on "masse" takes "Maße".
3. **Should it take a part of a number or a compound?** A ban on "#1" is a ban on "1", so "Sleep 1,000 Sounds" becomes "Sleep,000 Sounds". With "free" banned, "Ad-Free Sleep Sounds" becomes "Ad- Sleep Sounds", and "Drift: Free-Form Timer" becomes "Drift-Form Timer". Nothing flags these afterward.
4. **Should other scripts' commas be tidied as "," is?** Only the space before them is. "雨、無料、風" becomes "雨、、風", "無料、睡眠" becomes "、睡眠", and "نوم، مجاني، مطر" becomes "نوم،، مطر".
5. **Should "Still in use" list a banned word that's split in the middle?** With "McDonald's" banned and the title "McDonald'sアプリ", it says "None of this client's listings has a banned word", and the register has 0 fields to fix. The note beside the proposals says that the title has that word.
6. **Should pasting a phrase again add markets to it?** "lluvia" is wanted only in MX. Pasting it with a score, and leaving "Wanted in" as it opens, makes it wanted in every market. Nothing says that the app already has it, so refreshing a list's scores this way widens every phrase in it.
7. **Should a comma inside a number start a score?** The line "daily steps 7,500" is saved as "daily steps 7" with a score of 500, with no warning. A score of "1,000" after a tab is refused.
8. **Should Mark as live check for another tab's change, as Clean up banned words does?** In a test where a change had been saved but hadn't yet reached this tab, the preview showed 400 points and no loss, and Mark as live left 160 points live. By hand there's only a moment in which to do this.
9. **Is the wait for proposals acceptable in a very large app?** Opening a listing, or saving a change to it, took 4 to 5 s with 5,000 phrases, and 10 to 13 s with 10,000. With 5,000 and a keyword limit of 4,000 it took 30 to 40 s.

## 2027-01-08, second review, of e6ce96b

The code is the same as in the review above, whose bugs and questions aren't repeated here.

### What was tried

All of it was in the built page, in Chromium.

- How fields are drawn in Hebrew and Arabic, and whether Listings, Changes, Phrases and Markets fit a phone's width.
- The forms for apps, listings, markets and phrases: Enter, Escape, Ctrl+Z, double clicks, odd scores, and another tab rewording or deleting what's open. Also Undo after leaving the site and coming Back, and bad addresses.
- A backup with odd characters, downloaded and restored. Others that were cut short, doubled, empty or reformatted, and a saved book that can't be read. Export, with cells that look like formulas and numbers.
- 300 random apps against a separate model. Their points were right, and so were the net points, limits, bans and pins of all 443 proposals. None of 85 repairs of overlong keywords did worse than dropping the cheapest words one by one.
- Pasting 10,000 phrases, which took 6 s with the save. 105 changes and 100 Undos in a book of 4 MB. With 40 listings, 175 markets and 1,000 phrases no step took over 12 s, though each key in Edit listing took nearly 2 s.

None of it broke a claim.

### Bugs, worst first

**1. Listings draws words and numbers backward in a field that mixes directions.** A Hebrew or Arabic listing only needs a number, or a brand in Latin letters.

- Input: in the examples, open Drift, press Edit listing, and save the fields below.
- Right answer: each word and number reads as it was typed, as it does in a proposal. These boxes are the only place in Listings where a field is shown, and they're how you choose a word to pin, ban or remove.
- What it did: see the table. The saved text is right.

| Field | Typed | What the boxes show |
|-|-|-|
| Keywords | "גשם", and then ",dog,live,2048" | "8402,evil,god," and then the Hebrew word |
| Subtitle | "نوم هادئ", and then " 24/7 iPhone" | "enohPi 7/42" and then the Arabic words |
| Title | "Drift: ", and then "צלילי שינה" | "Drift: " and then the Hebrew with its letters from left to right, so each word is spelled backward |

**2. Edit the phrase doesn't take in another tab's rewording, and saving it makes a second phrase.**

- Input: in the examples, open Drift's Phrases in two tabs. In the first, press "brown noise" to edit it. In the second, reword "brown noise" to "pink noise" and save. Go back to the first, however much later, change only the score from 70 to 75, and save.
- Right answer: one phrase, "pink noise" at 75, and 1,930 points wanted. README.md says that an open form takes in another tab's changes to the fields that you haven't edited.
- What it did: the form still said "brown noise", with no warning. The app then had both "pink noise" at 70 and "brown noise" at 75, with 2,070 points wanted, and its value covered fell from 76% to 71%. Pressing Delete in place of Save said "Deleted “brown noise”. Undo brings it back.", and deleted nothing.

### For the owner to decide

Each of these was seen. They follow README.md, or it's silent on them, but they could hurt a user.

1. **Should a pasted list that has one search twice keep the higher score?** The last line wins, with no warning, though opening a book keeps the highest. "Deep Rest, 90" and "deep rest, 10" are saved as "Deep Rest" at 10. "c++ tutorial, 90" and "c# tutorial, 40" are saved as "c++ tutorial" at 40. The button counts each line as a phrase.
2. **Should an apostrophe split a Ukrainian or Hebrew word, where it's part of the spelling?** The keyword "м'яч" is saved as "м,яч", and "צ׳אט" as "צ,אט". For the phrase "пам'ять" the page proposes "пам,ять", and says that this gains the phrase. The Catalan "col·lecció" is split too.
3. **Should a ban on a name such as "L'Oréal" ban its first letter?** It's saved as "l" and "oréal". Clean up banned words then offers to turn "L'application de l'été" into "'application de 'été".
4. **Should a client's bans follow when its name is retyped in App settings?** Changing Larder's client to "Pantry Labs Inc" moves the app to a new client with no bans, which only a small gray note says. "Pantry Labs" stays in the sidebar with nothing to press, and its bans can't be seen until an app is put under it.
5. **Should Save take a market that's typed but not picked?** Type "Mexico" in a listing's "Counts in" and press Save. The form closes with no warning, and the listing doesn't count in Mexico. Enter does pick it.
6. **Should Export guard the phrases that look like numbers or dates, as the change sheet does?** It writes "007", "24/7" and "1-2-3" bare, so the client's spreadsheet may turn them into a number or a date. Formulas are guarded.
