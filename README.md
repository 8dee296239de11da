# Keyword Book

An app store finds an app by the words in its listing, and a listing has room for very few. This page is a consultancy's register of its clients' apps. It shows which searches each listing can be found by and which words waste its space, and it proposes better ones. It runs in the browser, with no server.

## Terms

- A **listing** is an app's text in one language. Its three **fields** are a title, a subtitle and hidden keywords, and each has a **limit** on its characters.
- A **market** is a country's store. You say which listings **count** there.
- A **phrase** is a search that the app should be found by. You give it a **score**, and say in which markets it's **wanted**.
- A phrase is **covered** in a market when one listing that counts there holds all of its words, in any fields and any order. It earns its score, as **points**, in each market where it's wanted and covered.
- A **pin** marks a word that you want kept in a listing. A **ban** is a word that a client won't have in any of its apps.
- A word's characters are **wasted** if it's banned or repeated, or if it has no pin and helps to cover no wanted phrase.
- A **proposal** is a better field that the page offers. A **trade** is one that may give up words that earn points.
- A listing's **draft** is the fields that you work on, and its **live version** is what the store has. A **release** puts some drafts in the store, and a **change sheet** is the spreadsheet that asks the client to make it.
- The two bulk **cleanups** are Clean up all, which sweeps wasted keywords out of one app, and Clean up banned words, which goes over all of a client's apps.
- The **book** is all that you've recorded.

## Start it

You need Stet, whose pages are experimental, and Node 22.15 or later. Run `stet run --watch`, and open http://127.0.0.1:8080. The page starts with three made-up apps, and **Add app** starts one of your own. The book is kept only in this browser, so download it now and then from **Backups**.

## An example

This takes Larder, one of the made-up apps, from its first draft to a release.

1. Open **Larder**. It has 395 of 695 points, which is 56%, and 75 wasted characters.
2. Press **Phrases**, which sets every phrase against every market. In Canada "grocery list" is "Split between listings", since the English listing has "grocery" and the French one has "list".
3. Press **Listings**, which draws a box for each character, and colors each word by what it earns. Beside English (Canada), "Better keywords" proposes `weekly,dinner,list,prep,faciles,recettes,yummy,kitchen`. That drops "meal", which the title already has, and gains 195 points. Press **Use these keywords**, and Larder has 590 of 695 points, or 84%.
4. Press the keyword "weekly". Its card shows that **Remove word** would lose 40 points, for "weekly dinner recipes" in Canada, so leave it.
5. No phrase has the keyword "yummy", but say that the client likes it. Press it, and then **Pin**.
6. Press **Clean up all**. The preview strikes out "kitchen", "repas" and "cuisine", keeps "yummy", and loses no phrase. Press **Free 22 characters**.
7. A note says "Fix the subtitle by hand. It is 2 characters over." Press **Edit listing**, change the subtitle to "Recipes & Grocery Shopping", and press **Save**. It now reads "26 of 30, 4 left".
8. Press **Changes**, which sets each draft against its live version. Both listings are Not live and are ticked, so "Points live" is 0 and "After the release" is 590. Press **Download change sheet** for the client. Once the store has the new text, press **Mark as live**, and both are Live.

An app also has **Markets**, which says which listings count where, and **Banned words**. Drift has a banned word in use, and a release waiting.

## The rules that must always hold

The first three come from the brief, SPEC.md. Each is proved, except where it says otherwise.

1. **No proposed field exceeds its limit or includes a banned word,** with or without a possessive ending.
2. **Words from different listings never combine to cover a phrase.** Nor do the words of one listing's draft and its live version. A phrase is covered just as Terms says, both in the drafts and live.
3. **Pinned words survive every bulk cleanup.** Each proposal keeps them in their fields too.
4. **No change sheet asks for a field that exceeds its limit or includes a banned word.**
5. **A preview is exact.** Given the listings before and after a change, it has every phrase and market that's lost or gained, and no others. Clean up banned words changes just the fields that it showed, to the text that it showed. Mark as live gives each market the points that it showed, unless another tab changes the app just as you press it, which isn't checked.
6. **Work on a draft never changes what's live.** Saving a new listing gives it no live version, and cleanups and changes to markets keep those that there are.
7. **Clean up banned words removes only banned words, adds none, and changes no other client's apps.**
8. **Removing a word keeps all the others, and leaves no hyphen hanging that joined it to one.** The hyphen is only tested.
9. **Correcting or removing one ban never lifts another,** even one that another tab has just added. Saving is proved to lift just the bans that were shown and taken out. That a press acts on just the ban that it's on is only tested.
10. **No app counts one search twice, and editing a phrase never adds to the number of phrases.**

## What is proved, and what is only tested

The proofs are of the rules in site/src/rules, and hold for every call that returns. They cover the ten rules above, and the lists below that are headed "proved". **Take everything else here as only tested,** including these things that the proofs rely on:

- Splitting text into words is only tested.
- A ban is proved to catch its own word, with or without an ending such as "'s". Where the word and all of the client's bans are ASCII, it's proved to catch no other. With a letter such as é, it's only tested which other words it catches, and so that a cleanup spares the rest. Finding a ban whose "'s" runs on into another script is only tested too.
- All that the page draws and saves is only tested, and so is that it hands the right app, listing and bans to the rules.
- It's only tested that saving one listing leaves the app's other drafts and its phrases as they were.
- What's proved of the losses of a proposal or a removal supposes that the listing is the app's only one with its id. That's proved of a restored backup, but a new listing's id is random, and isn't checked.

Three things hold because they're **checked on every call**. Each addition to a field is checked against the limit and the bans. A longer title or subtitle is only offered if it still has all of its old words. One that loses a word is checked to have exactly the others, or else the word's card or the cleanup's preview would panic, and nothing would be saved.

## The other rules, and the limits

### Words

- A word is a run of letters and digits. Words are compared in lower case, and accents and plurals matter. Chinese, Japanese, Thai, Lao, Khmer and Burmese are only split at spaces and punctuation, so type a phrase's words apart.
- A word can have one ending, which is an apostrophe and one last letter, as in "don't". So "children's", "children" and "childrens" all differ. Any other apostrophe splits, so "l'application" is two words, and "rock'n'roll" is "rock'n" and "roll".
- ' and ’ are the same, and count as one character. Keywords, pins and bans are saved with the straight one, while titles, subtitles and phrases stay as typed.
- An invisible character, such as a soft hyphen or a joiner, doesn't split a word, so "free" and "trial" with only a zero-width space between them are one. It counts toward a title's length, and is dropped from a keyword. Two do split: a zero-width space in a script that has no spaces, and a non-joiner in Arabic script.

These are the limits:

- Punctuation other than a word's own apostrophe isn't kept, so "c++" is "c", and "Wi-Fi" is two words.
- A mark that's part of a word's spelling still splits it, as in the Ukrainian "м'яч", the Hebrew "צ׳אט" and the Catalan "col·lecció". Keywords and proposals then have its halves, such as "м,яч".
- Case doesn't follow a listing's language. "Işık" is read as "işık", so it doesn't cover "ışık", and "FUSSBALL" doesn't cover "fußball". Bans do catch both.
- Keywords, pins and bans that are already saved in halves, such as "men" and "s", have to be retyped.

### Fields

- Limits start at 30, 30 and 100, and each app can have its own. They count Unicode code points, including commas. Keywords are saved in lower case, with only commas between.
- A field's boxes read as it does in Edit listing, even where it mixes directions. Press a word to pin it, ban it or remove it.
- A word is **earning** if it's in a phrase that only this listing covers in some market, and a **backup** if others cover those phrases too. It's **stranded** if the listing lacks the rest of its phrases, and **unused** if it's in none that's wanted where the listing counts. It may also be **repeated** or **banned**.
- You can record a field that's too long or has a banned word, since that may be what the client has. It's flagged as a field to fix. No proposal repairs a title or a subtitle, so a note beside the proposals names the field, with its banned words and the characters that it's over.
- A pin goes when an edit, or Back to live, takes its word out of the listing.

These are proved:

- A title or subtitle that's too long or has a banned word is always found for that note. Any count of characters over is right, and any word that's named is banned.
- Pinning or unpinning a word changes nothing else in its listing. Editing or deleting a market changes no listing's words or pins.
- Removing a word takes out just that copy. A phrase is lost in a market exactly when it needs the listing's last copy, and no other listing covers it there.

Removing a word tidies only the marks next to it. Those are hyphens, `& | – —`, and commas, colons and semicolons, including the Chinese, Japanese and Arabic ones.

- A hyphen that joins the word to another, with no space, goes with it. If it has one on each side, one stays. So without "Free", "Ad-Free Sleep" is "Ad Sleep", and "Risk-Free-Trial" is "Risk-Trial".
- Marks on just one side stay as typed, as in "Drift -- Sleep". Where marks from both sides meet, only the last stays, so "Rain, Free & Wind" is "Rain & Wind", and "Rain, Free -- Wind" is "Rain - Wind". None stays at either end.
- No space is left before a comma, colon or semicolon that came straight after the word. So without "Waves", "Rain Waves, Wind" is "Rain, Wind", and "Rain Waves : Wind" is "Rain : Wind".
- Invisible characters among the marks stay, and don't keep two marks apart.
- Other marks, such as brackets, are yours to fix. Without "Free", "Drift (Free)" is "Drift ()".

### Proposals

- A proposal keeps unused keywords where there's room, and only a trade gives up an earning word that isn't banned. A longer title or subtitle is only offered when the keywords can gain nothing without a trade.
- If the pinned keywords alone are over the limit, or one of them is banned, nothing is proposed for that listing, and the page says why.

These are proved:

- Unless the pins stop it in that way, a keyword field that's too long or has a banned word always gets a repair.
- A proposal changes only the field that it offers, so the listing keeps its pins and its markets.
- Its preview is of the listing that it offers. Unless it's labeled as a trade, it can only lose phrases that have a banned word.

These are the limits:

- The search is a heuristic for one listing at a time, and may miss the best field.
- It's slow in a very large app. Opening or saving a listing takes about 5 seconds with 5,000 phrases, over 10 with 10,000, and longer still with a high keyword limit.

### Phrases

- Phrases with the same words in the same order are one search. When a book is opened or restored they become one, with the first one's wording, the highest score and all of their markets.
- In a pasted list, a score follows a tab, a comma or a semicolon, including the Chinese, Japanese and Arabic ones. A colon starts none.
- A phrase that would be "Still open" for a listing, but has a banned word, is listed apart as blocked.
- **Export** downloads the table. It and Phrases take only seconds, in any alphabet, with 1,000 phrases, 175 markets and 300 bans.

These are proved:

- A listing that's named as covering a phrase counts in that market, and holds all the words. One that's named as lacking words counts there too, and lacks just those. Choosing the closest listing, and telling split from open, are only tested.
- Merging phrases loses none of their markets, nor their highest score.
- Adding a list leaves the app with each of its phrases, and changes no phrase that isn't in it.
- Saving a phrase that the app no longer has changes nothing.

These are the limits:

- Pasting a phrase that the app already has adds the markets in "Wanted in" to it, with no warning. That starts as all of them.
- If a pasted list has one search twice, the last score wins, and the button counts both lines. "c++ tutorial" and "c# tutorial" are one search.
- A comma in a pasted number starts a score, so "daily steps 7,500" is "daily steps 7" at 500. A score of "1,000" after a tab is refused.
- Export guards only formulas, so a spreadsheet may turn a phrase such as "007" or "24/7" into a number or a date.

### Bans

- A ban is on a whole word, in any case or width. It ignores accents on Greek letters, and on no others. In Korean and the scripts that have no spaces, it also catches any run that contains it.
- A ban on "calm" also catches "Calm's", or the word with any other ending. A ban on "McDonald's" is on that word alone, and allows "McDonald".
- Click or double-click a ban to correct it where it stands.
- A ban needs a letter or a digit, so "$$$" is refused with a warning. Others that were entered with it are saved, and a ban that it was meant to correct stays.
- "Still in use" lists the banned words in the client's drafts and live versions.

These are the limits:

- Plurals, compounds and Arabic with its vowel marks have to be banned separately. A ban on "wifi" allows "Wi-Fi".
- A ban of several words bans each. One on "L'Oréal" is on "l" and "oréal", so Clean up banned words takes the "L" out of "L'application".
- A ban can catch a part of a number or a compound. One on "#1" is on "1", and the cleanup makes "Sleep 1,000 Sounds" into "Sleep,000 Sounds". Only its preview shows that.
- A ban also catches a different word that has the same capitals, so one on "sik" catches "sık", and one on "masse" catches "Maße". The cleanup takes those too.
- A banned word can be split in the middle, by an invisible break or where its "'s" runs on, as in "McDonald'sアプリ". A title or subtitle that has one is never proposed or put on a change sheet, and the note beside the proposals names it. Everywhere else its halves are two words that aren't banned. So the cleanup leaves them, and Edit listing, "Still in use" and the count of fields to fix miss them.
- A ban doesn't overrule a pin. A word that has both survives the cleanups and stays flagged, and still stops a change sheet that lists its field. To have it go, unpin it first.
- Retyping a client's name in App settings moves the app to another client, and its bans don't follow. The old client's bans can't be seen until it has an app again. To keep them, use Rename this client.
- A double click on a ban's × lifts one ban. Two clicks that are too slow for the browser to call a double click lift two, if the next × has moved under the pointer.

### Cleanups

- Clean up all removes the kinds of keyword that you tick: repeated, banned, unused or stranded. Where no phrase is wanted in any market that a listing counts in, only its repeated and banned keywords go, and the preview says why.
- Clean up banned words goes over the titles, subtitles and keywords of the client's drafts. The other words keep their spelling, punctuation is tidied as by Remove word on each from first to last, and a field may end up empty. Its preview names the pinned words that stay.
- Its button is unavailable when it would change nothing. Confirming is one undo step, and says how many words went, counting each copy.
- An open preview of it follows another tab's changes. If one to this client arrives only as you confirm, the preview stays open with that change in it.

These are proved:

- Clean up all adds no word, and changes nothing but keywords. A listing of which no phrase is wanted still holds each of its words, unless that's banned.
- After either cleanup, each listing still covers the phrases that it did, if they're wanted where it counts and have no banned word.
- Clean up banned words takes out every copy of each word that a ban catches, unless it's pinned in that listing, and the rest keep their order. It changes nothing but draft fields. If the client has changed since the preview, it does nothing at all.

It has one more limit. In Chinese, Japanese, Korean, Thai and the like, it takes the whole run that has a ban in it, which may be a whole field. So a ban on "free" takes "Freedomアプリ". You can only confirm all of its preview, or cancel.

### Live versions and releases

- A new listing, or one from an older book, has no live version, and so covers nothing live and has no Back to live. Backups keep a live version, and deleting its listing deletes it too.
- Today's markets, phrases, limits and bans apply to both versions. Outside Changes, the figures, proposals and cleanups use drafts alone.
- A listing is **Not live** if it has no live version, **Changed** if a field is, and otherwise **Live**. The register counts those that aren't Live, and each of them has a tick in Changes. Ticks aren't saved. One that's turned off stays off until you leave the app or reload, or its listing is Live.
- A release is the ticked listings' drafts, with the others' live versions. Each loss names every unticked listing whose draft would cover it in that market.
- Words are added and dropped field by field, so one that moves from the keywords to the title shows in both.
- The change sheet is a CSV file. It has a row for each changed field of a ticked listing. Then come the lost and the gained phrases, highest first and with a row for each market, and then both totals.
- Mark as live and **Edit what's live** record facts, so limits and bans don't stop them. Edit what's live starts empty for a listing that's Not live. Saving it gives the listing a live version, even an empty one, and only Undo takes that away.
- **Back to live** puts a live field back into the draft. It first shows what the drafts would lose and gain, and which pinned words would go.

These are proved:

- A title or subtitle is changed if its text differs at all, and keywords are unless only their order differs. With no live version, each field that isn't empty is changed.
- Only a field that the change sheet would list can stop it, and each reason that's given is true. That a field with two flaws is given both is only tested.
- Mark as live gives just the ticked listings their drafts as live versions, and Edit what's live sets just that listing's. Neither changes a draft. Back to live copies just the one field.

These are the limits:

- On a change sheet, text that a spreadsheet would run as a formula or turn into a number, such as "=Zen" or "1-2-3", gets a ' in front, which Excel shows. It isn't part of the field, and Characters doesn't count it.
- A build from before live versions drops them when it saves the book.

### The book, forms and other tabs

- Ctrl+Z undoes up to 100 changes, until you reload or another tab saves, and Ctrl+Shift+Z redoes them.
- Opening a book keeps its phrases, and a sound backup is accepted and comes back whole.
- An open form takes in another tab's changes to the fields that you haven't edited. If that tab deletes the phrase that you have open, or changes its words, the form says so and can only be closed.

These are proved:

- Opening the book that's saved in the browser keeps all of its apps, markets, listings, pins and bans.
- Moving or deleting an app drops no client's bans, and changes no other app.
- A backup that's accepted has no two clients with one name, no two clients or apps with one id, and in each app no two listings or markets with one id.

These are the limits:

- The browser has room for a book of about 5 MB.
- If two tabs edit one field, the later save wins.
- If another tab deletes a market whose form is open, the form becomes "Add a market", and saving it adds one.
- A market that's typed in a form but not picked isn't saved, and there's no warning. Press Enter to pick it.

## Working on it

    stet test       # some page tests need Chromium
    stet prove
    stet release    # writes site/dist, which has to be served at the top of a site

In site/src, rules/ has the rules as plain functions with their claims, desk.stet has a step for each change to the book, and views/ draws the page. Each file's tests are beside it, and app.tests follows the example above. rules/model.tests compares the verdicts, points, previews, releases and cleanups with plain models, over generated runs.

Of Stet's parts, it uses the look, data_table, undo, dialog, toasts, tabs, tooltips, shortcuts, combobox, uploads and icons. It leaves these out:

- diff_view would show a moved keyword as a change, though their order doesn't matter. It also compares lines or paragraphs, and the preview of Clean up banned words needs each short field whole, before and after.
- sortable, panes and tree_view aren't needed, since nothing is ordered by hand, the columns stack on a phone, and the list of apps is only links under headings.
- menus aren't needed, since every action fits on the screen. A word's card is drawn in place, as its list of losses can be long.
- tabs draws the sections but not the row of languages, which has to wrap and shares its row with buttons.
- avatar doesn't fit, since an app's icon is a square.
