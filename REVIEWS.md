# Reviews

## 2027-01-08, of a9c0140

### What was tried

- The built page in Chromium: bans that are typed, pasted, repeated, corrected or entered through an IME; both cleanups; double clicks; Undo; two tabs; Back with a dialog open; a phone's width; full storage; and restoring a backup that's too large to save.
- About 50 titles in several scripts through Clean up banned words, and 450,000 random ones, with invisible characters and apostrophes, through it and through Remove word. Nothing panicked, and Remove word never took a second word.
- Pasted lists with odd commas and numbers, and change sheets with cells that look like formulas, numbers and dates.
- Books of up to 30 apps, 175 markets, 10,000 phrases and 500 bans, in Latin, Cyrillic and Greek letters.

None of it broke a claim.

### Bugs, worst first

**1. Double-clicking a ban to correct it lifts a different ban.**

- Input: in the examples, open Drift's Banned words, which has "free", "cure" and "best". Double-click the word "cure", type "cures" and press Enter. In a test run with `--browser`, `tab.double_click(css(".chip span", text: "cure"))` and then `tab.press("enter")` is enough.
- Right answer: "cure" becomes "cures", as it does after a single click, or else nothing changes. Either way "best" stays banned, since nobody chose to lift it, and SPEC.md says that no proposal includes a word that the client has banned.
- What it did: it ignored the typing, and saved the bans as "free" and "cure". The chip for "best" went, and only a screen reader was told. With the same bans, the title "Drift" and the phrase "best sleep", it then proposed the keywords "best,sleep". Undo brings the ban back, if you notice before a reload.

**2. Phrases freezes for minutes when the phrases aren't in ASCII and the client has many bans.**

- Input: one app with 10 listings and 175 markets. It has 1,000 phrases of two or three Cyrillic words, most of them not covered, each wanted in every market, as Add phrases has it by default. The client bans 300 Cyrillic words. Open Phrases, and then change one phrase's score.
- Right answer: seconds. The same book, letter for letter in ASCII, takes 5 s to open Phrases and 7 s to save the score.
- What it did: the page was frozen for 135 s, and then for 119 s more. With Greek words, 40 listings and only 50 bans, Phrases and Export each took 74 s. It shows in smaller books too: 500 phrases, 20 markets and 100 bans took 8 s in Greek, 4 s in Cyrillic and 0.5 s in ASCII.

**3. Removing a word can leave two marks together, or take a space that should stay.** It's small, and is the same by Remove word and by Clean up banned words. README.md says that of two marks with at most spaces between, the first goes.

| Input, less "Free" | Right answer | What it did |
|-|-|-|
| "Rain, Free & Wind", with an invisible direction mark (U+200E or U+200F) just before "Free", as text that's pasted from a Hebrew or Arabic document can have | "Rain & Wind", as it is without that mark | What reads as "Rain,  & Wind". The change sheet isn't refused. |
| "Drift -- Free Sleep" | "Drift - Sleep" or "Drift -- Sleep", since no rule takes the space before a dash | "Drift- Sleep" |

### For the owner to decide

Each of these was seen. They follow README.md, or fall in a gap that it names, but could hurt a user.

1. **Should Clean up banned words take a whole run of Japanese, Chinese, Thai or Korean?** With "無料" banned, it empties the subtitle "無料で眠れる睡眠アプリ", which counts as one word. With "free" banned it empties "Freedomアプリ", though it allows "Freedom". The preview shows this, but you can only confirm everything or cancel.
2. **Should it take a different word that has the same capitals?** A ban on the Turkish "sik" takes "Sık" out of "Sık Kullanılanlar", and the keyword "sık". A ban on "masse" takes "Maße".
3. **Should it take a part of a number or a compound?** A ban on "#1" is a ban on "1", so "Sleep 1,000 Sounds" becomes "Sleep,000 Sounds". With "free" banned, "Ad-Free Sleep Sounds" becomes "Ad- Sleep Sounds", and "Drift: Free-Form Timer" becomes "Drift-Form Timer". Nothing flags these afterward.
4. **Should other scripts' commas be tidied as "," is?** Only the space before them is. "雨、無料、風" becomes "雨、、風", "無料、睡眠" becomes "、睡眠", and "نوم، مجاني، مطر" becomes "نوم،، مطر".
5. **Should "Still in use" list a banned word that's split in the middle?** With "McDonald's" banned and the title "McDonald'sアプリ", it says "None of this client's listings has a banned word", and the register has 0 fields to fix. The note beside the proposals says that the title has that word.
6. **Should pasting a phrase again add markets to it?** "lluvia" is wanted only in MX. Pasting it with a score, and leaving "Wanted in" as it opens, makes it wanted in every market. Nothing says that the app already has it, so refreshing a list's scores this way widens every phrase in it.
7. **Should a comma inside a number start a score?** The line "daily steps 7,500" is saved as "daily steps 7" with a score of 500, with no warning. A score of "1,000" after a tab is refused.
8. **Should Mark as live check for another tab's change, as Clean up banned words does?** In a test where a change had been saved but hadn't yet reached this tab, the preview showed 400 points and no loss, and Mark as live left 160 points live. By hand there's only a moment in which to do this.
9. **Is the wait for proposals acceptable in a very large app?** Opening a listing, or saving a change to it, took 4 to 5 s with 5,000 phrases, and 10 to 13 s with 10,000. With 5,000 and a keyword limit of 4,000 it took 30 to 40 s.
