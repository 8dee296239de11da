# Keyword Book

A consultancy's register of apps, their store listings and the search phrases that they should be found by. It shows which phrases each listing covers, and which words waste its space. It runs in the browser with no server, and is written in Stet, whose pages are experimental.

    stet run --watch    # serves it at http://127.0.0.1:8080, and needs Node 22.15 or later
    stet test           # some page tests need Chromium
    stet prove
    stet release        # writes site/dist, to be served at the top of a site

## Using it

It opens with three made-up apps. Open one, or add your own. Drift has a release waiting.

- **Listings** draws each field with a box for each character, and colors each word by what it earns. Words and numbers read as they do in Edit listing, even where a field mixes directions. Press a word to pin it, ban it, or see every phrase and market that removing it would lose. Proposals for the leftover space are alongside. **Clean up all** sweeps the waste out of all the app's keyword fields. All of that works on a listing's draft, and **Edit what's live** records what the store has.
- **Changes** sets each draft against its live version. Tick the listings to release, see what that would lose and gain, download a change sheet for the client, and mark them as live once they're in the store.
- **Phrases** sets every phrase against every market. Paste in a list with your own scores, or export the table. A phrase earns its score, as points, in each market where it's wanted and covered.
- **Markets** says which listings count where.
- **Banned words** belong to the client, and apply to all of its apps. Click or double-click one to correct it where it stands. **Clean up banned words** takes them out of all those apps' drafts at once.

Ctrl+Z undoes up to 100 changes, until you reload or another tab saves. An open form takes in another tab's changes to the fields that you haven't edited. If that tab deletes the phrase that you have open, or changes its words, the form says so and can only be closed. The book is kept only in this browser, which has room for about 5 MB, so download it now and then from **Backups**.

These must always hold:

- Correcting or removing one ban never lifts another.
- Removing a word keeps all the others, and leaves no hyphen hanging that joined it to one.
- Editing a phrase never adds to the number of phrases.

## Live and draft

These must always hold:

- No change sheet asks for a field that exceeds its limit or includes a banned word.
- Marking a release live loses and gains just what its preview showed. Words never combine across listings, or across one listing's two versions.
- Work on a draft never changes what's live.

And this is how it works:

- A listing's **live version** is its three fields as they are in the store. A new listing, or one from an older book, has none, and covers nothing live. Backups keep it, and deleting the listing deletes it too.
- Today's markets, phrases, limits and bans apply to both versions. The figures, proposals and cleanups outside Changes use drafts alone, but a ban's "Still in use" lists live fields too.
- A title or subtitle is changed if its text differs at all, and keywords are unless only their order differs. With no live version, each field that isn't empty is changed.
- A listing is **Not live** if it has no live version, **Changed** if a field is, and otherwise **Live**. The register counts those that aren't Live, and each of them has a tick in Changes.
- The **release** is the ticked listings' drafts, with the others' live versions. Each loss names every unticked listing whose draft would cover it in that market.
- The **change sheet** has a row for each changed field of a ticked listing, then the lost and the gained phrases, highest first, and then both totals. It's refused while a field that it would list is too long or has a banned word.
- **Mark as live** and **Edit what's live** record facts, so limits and bans don't stop them.
- **Back to live** puts one live field back into the draft. It first shows what the drafts would lose and gain, and which pinned words would go.

## Cleaning up banned words

These must always hold:

- This cleanup removes only banned words, adds none, and changes no other client's apps.
- Its preview is exact. Confirming changes just the fields that it showed, and loses just the phrases and markets that it showed.
- Like every bulk cleanup it keeps pinned words, and like all work on a draft it never changes what's live.

And this is how it works:

- It goes over the titles, subtitles and keywords of all the client's apps. A word that goes loses all its copies in that listing, and the other words keep their order and spelling. Punctuation is tidied as by Remove word on each, from first to last, and a field may end up empty.
- A banned word that's pinned keeps all its copies in that listing, and the preview names it. To have it go, unpin it first.
- The preview has each field that would change, before and after, and the phrases and markets that each of those apps would lose.
- Confirming is one undo step, and says how many words went, counting each copy. "Still in use" then lists what's left: pinned words, and live fields.
- The button is unavailable when it would change nothing.
- An open preview follows another tab's changes. If one to this client arrives only as you confirm, nothing is removed, and the preview stays open with that change in it.

## The rules, and how they're kept

The rules are in site/src/rules. These are **proved**, for every call that returns. They all take it as given what a word is, and which words a ban catches. That's mostly **only tested**, as the last list here says.

Proposals (advice.stet, proposals.stet):

- **No proposed field exceeds its limit or includes a banned word,** with or without a possessive ending. That covers keywords, subtitles and titles.
- Keywords that are too long or have a banned word always get a repair, unless the pinned ones alone break a rule.
- A title or subtitle that's too long or has a banned word is always found, for the note beside the proposals. Any count of characters over is right, and any word that's named is banned.
- A proposal changes only the field that it offers, so the listing keeps its pins and its markets. Each pinned word stays in its title, subtitle or keywords.
- A proposal's preview is of the listing that it offers. Unless it's labeled as a trade, it can only lose phrases that have a banned word. †

Coverage and previews (coverage.stet, standings.stet, listings.stet):

- **Words from different listings never combine.** A phrase is covered in a market exactly when one listing that counts there holds all of its words.
- A listing that's named as covering a phrase counts in that market, and holds all the words. One that's named as lacking words counts there too, and lacks just those.
- Given the listings before and after a change, its preview has every phrase and market that's lost or gained, and no others.
- Removing a word takes just that copy out of the listing. Its preview lists a loss exactly when the phrase needs the listing's last copy, and no other listing covers it in that market. †

Cleanups (keyword_cleanup.stet, ban_cleanup.stet, coverage.stet):

- **Pinned words survive every bulk cleanup.** No cleanup adds a word, and Clean up all changes nothing but keywords.
- After a cleanup, each listing still covers the phrases that it did, if they're wanted where it counts and have no banned word.
- Where no phrase is wanted in any market that a listing counts in, it still holds each of its words after a cleanup, unless that's banned.
- **Clean up banned words takes out every word that a ban catches, unless it's pinned, and no other.** The rest keep their order. In a script such as Japanese, that word is the whole run of text that has the ban in it. A banned word that's split in the middle stays (see Limits).
- It changes only the client's draft fields, and no other client. If the client has changed since the preview, it changes nothing.
- **Its preview is exact.** It has each field whose text would change and no other, with that text before and after. For each app that changes, it has every phrase and market that would be lost, and no others.

Releases (change_sheet.stet, releases.stet, changes.stet, apps.stet):

- **A change sheet is only made if each changed field of each ticked listing is within its limit and has no banned word.** No other field stops it, and each reason that's given is true.
- **A release's preview is exact.** It has every phrase and market that marking it live loses or gains, and no others, and each market's points before and after. That supposes that no other tab changes the app just as you press Mark as live, which isn't checked.
- A phrase is covered live exactly when one live version holds all of its words, and its listing counts in the market.
- **Work on a draft never changes what's live.** Saving a draft keeps every live version, and gives a new listing none. Cleanups and changes to markets keep them too.
- Mark as live gives just the ticked listings their drafts as live versions, and Edit what's live sets just that listing's. Neither changes a draft. Back to live copies just the one field.
- The fields that count as changed are those that "Live and draft" describes.

The book (book.stet, apps.stet, listings.stet, phrase_list.stet):

- **No app counts one search twice.** That holds of a book that's opened or restored, and adding a list of phrases or editing one keeps it so.
- **Editing a phrase never adds to the number of phrases.** If the app no longer has the one that was opened, nothing changes.
- Phrases that are merged keep all of their markets, and their highest score.
- Adding a list of phrases leaves the app with each of them, and changes no phrase that isn't in the list.
- Pinning or unpinning a word changes nothing else in its listing. Editing or deleting a market changes no listing's words or pins.
- **Saving in Banned words lifts just the bans that were shown and taken out,** so one that another tab has just added stays. That a press corrects or removes just the ban that it's on is only tested.
- Moving or deleting an app drops no client's bans, and changes no other app.
- Opening the book that's saved in the browser keeps all of its apps, markets, listings, pins and bans.
- A backup that's accepted has no two clients with one name, no two clients or apps with one id, and in each app no two listings or markets with one id.

† What's said of losses here supposes that the listing is one of the app's, and the only one with its id. That's proved of a restored backup. A new listing's id is random, and isn't checked.

Some of those proofs hold because the code's answer is **checked on every call**:

- Each addition to a field is checked against the limit and the bans before it's kept.
- A longer title or subtitle is checked to have all of its old words, or else it isn't offered.
- A title or subtitle that loses a word is checked to have exactly the others. If it didn't, the word's card or the preview of Clean up banned words would panic, and nothing would be saved.

These are **only tested**:

- Splitting text into words, which all of those proofs start from, and the punctuation that's left when one is removed.
- Which words a ban catches, once the word or any of the client's bans has a letter outside ASCII, such as é. So there it's only tested that a cleanup spares the words that nobody banned. A ban is always proved to catch its own word, with or without an ending such as "'s". Where the word and the bans are all ASCII, it's proved to catch no other.
- That opening a book keeps its phrases, and that a sound backup is accepted and comes back whole.
- That saving one listing leaves the app's other drafts and its phrases as they were. Taking a proposal, and removing or pinning a word, all rely on that.
- Reading a pasted list, and saving its scores and markets.
- That Phrases and Export take only seconds, in any alphabet, with 1,000 phrases, 175 markets and 300 bans.
- "Still in use", and the count of fields to fix.
- That a merged phrase has the first one's wording, and no higher score or other market than theirs.
- That a useful proposal is found. The search is a heuristic for one listing at a time, and may miss the best field.
- That Clean up all finds the repeated, unused and stranded words.
- That Clean up banned words keeps the other words' capitals and apostrophes as typed, and tidies as Remove word does. So are its count of words, which decides whether the button is available, the words that it strikes out, and the pinned ones that it names. model.tests compares the fields, the losses and the count with removing each word by hand.
- Each word's verdict, and all the other totals. model.tests compares the verdicts, the points and the previews with a plain model, over generated runs of proposals, cleanups and removals.
- Writing the change sheet's cells, and their order. So are a listing's status, the words added and dropped, and the listings that are named beside a loss. model.tests compares them all with a plain model of the store.
- Which pins go when a draft is edited or a field goes back to live.
- Whether a phrase that isn't covered is split or open, which listing is the closest, the phrases that are one word away, and those that a listing shows as blocked.
- That a field which is both too long and has a banned word is given both reasons.
- Everything that the page draws and saves, and that it hands the right app, listing and bans to the rules.

## Where the brief is silent

- If the pinned keywords alone are over the limit, nothing is proposed for that listing, and the page says why.
- A word is a run of letters and digits. Words are compared in lower case, and accents and plurals matter. A listing's three fields combine, in any order.
- An apostrophe and one last letter are part of the word before them, as in "children's" and "don't". So "children's", "children" and "childrens" all differ. Any other apostrophe splits: "l'application" is two words, and so is "rock'n'roll", which is "rock'n" and "roll". A word has one such ending at most.
- ' and ’ are the same, and count as one character. Keywords, pins and bans are saved with the straight one. Titles, subtitles and phrases stay as typed.
- An invisible character, such as a soft hyphen or a joiner, doesn't split a word. It counts toward a title's length, and is dropped from a keyword. The exceptions do split one: a zero-width space in a script that has no spaces, and a non-joiner in Arabic script.
- A ban is on a whole word, in any case or width. It ignores accents on Greek letters, and on no others. Chinese, Japanese, Thai, Lao, Khmer and Burmese are only split at spaces and punctuation, so type a phrase's words apart. In those scripts, and in Korean, a ban also catches any run that contains it.
- A ban on "calm" also catches "Calm's", or the word with any other such ending. A ban on "McDonald's" is on that word alone, and allows "McDonald".
- A ban needs a letter or a digit, so "$$$" is refused with a warning. Others that were entered with it are saved, and a ban that it was meant to correct stays.
- Phrases with the same words in the same order are one search. When a book is opened or restored they become one, with the first one's wording, the highest score and all of their markets.
- In a pasted list, a score follows a tab, a comma or a semicolon, including the Chinese, Japanese and Arabic ones.
- Limits start at 30, 30 and 100, and each app can have its own. They count Unicode code points, including commas. Keywords are saved in lower case, with only commas between.
- Removing a word keeps all the others, and tidies only the marks next to it. Those are hyphens, `& | – —`, and commas, colons and semicolons, including the Chinese, Japanese and Arabic ones.
  - A hyphen that joins the word to another, with no space, goes with it. If it has one on each side, one stays. So without "Free", "Ad-Free Sleep" is "Ad Sleep", and "Risk-Free-Trial" is "Risk-Trial".
  - Marks on just one side stay as typed, as in "Drift -- Sleep". Where marks from both sides meet, only the last stays, so "Rain, Free & Wind" is "Rain & Wind". None stays at either end.
  - Invisible characters among them stay, and don't keep two marks apart.
- Where a comma, colon or semicolon came straight after a removed word and stays, no space is left before it. So without "Waves", "Rain Waves, Wind" is "Rain, Wind", and "Rain Waves : Wind" is "Rain : Wind".
- Other marks, such as brackets, are yours to fix. Without "Free", "Drift (Free)" is "Drift ()".
- You can record a field that's too long or has a banned word, since that may be what the client has. It's flagged as a field to fix. No proposal repairs a title or a subtitle, so a note beside the proposals names the field, with its banned words or the characters that it's over.
- Ticks aren't saved. One that's turned off stays off until you leave the app or reload, or its listing is Live.
- Edit what's live starts empty for a listing that's Not live. Saving it gives the listing a live version, even an empty one, and only Undo takes that away. With no live version there's no Back to live.
- Words are added and dropped field by field, so one that moves from the keywords to the title shows in both.
- The change sheet is a CSV file. Each lost or gained phrase has a row for each market.
- A phrase that would be "Still open" for a listing, but has a banned word, is listed apart as blocked.
- Where no phrase is wanted in any market that a listing counts in, Clean up all removes nothing from it as unused or stranded, and says why. Repeated and banned keywords still go.
- A proposal keeps unused keywords where there's room. It only gives up an earning word that isn't banned in an offer that's labeled as a trade. A longer title or subtitle is only offered when the keywords can gain nothing without a trade.

## Limits

Words:

- "Wi-Fi" is two words, which a ban on "wifi" allows. Plurals, compounds and Arabic with its vowel marks are banned separately, and a ban of several words bans each.
- Punctuation other than a word's own apostrophe isn't kept, so "c++" is "c". Invisible characters are read as above, so "free" and "trial" with only a zero-width space between them are one word.
- A mark that's part of a word's spelling still splits it, as in the Ukrainian "м'яч", the Hebrew "צ׳אט" and the Catalan "col·lecció". Keywords and proposals then have its halves, such as "м,яч".
- Case doesn't follow a listing's language. "Işık" is read as "işık", so it doesn't cover "ışık", and "FUSSBALL" doesn't cover "fußball". Bans do catch both.
- Keywords, pins and bans that are already saved in halves, such as "men" and "s", are retyped by hand.

Bans:

- A ban also catches a different word that has the same capitals, so one on "sik" catches "sık", and one on "masse" catches "Maße". Clean up banned words takes those too.
- A ban on "L'Oréal" is two, on "l" and "oréal". Clean up banned words then takes the "L" out of "L'application".
- A ban can catch a part of a number or a compound. One on "#1" is on "1", and the cleanup makes "Sleep 1,000 Sounds" into "Sleep,000 Sounds". Only its preview shows that.
- In Chinese, Japanese, Korean, Thai and the like, Clean up banned words takes the whole run that has a ban in it, which may be a whole field. A ban on "free" takes "Freedomアプリ". You can only confirm all of its preview, or cancel.
- A banned word can be split in the middle: by an invisible break, or where its "'s" runs on, as in "McDonald'sアプリ". A title or subtitle that has one is never proposed or put on a change sheet, and the note beside the proposals names it. Everywhere else its halves are two words that aren't banned, so Clean up banned words leaves them, and "Still in use" and the count of fields to fix miss them.
- A ban doesn't overrule a pin. A keyword that has both survives a cleanup and stays flagged. Nothing is proposed for its listing, and the page says why. Such a word in a title or a subtitle survives too, and still stops a change sheet that lists its field.
- Retyping a client's name in App settings moves the app to another client, and its bans don't follow. The old client's bans can't be seen until it has an app again. To keep them, use Rename this client.
- A double click on a ban's × lifts one ban. Two clicks that are too slow for the browser to call a double click lift two, if the next × has moved under the pointer.

Lists and spreadsheets:

- Pasting a phrase that the app already has adds the markets in "Wanted in" to it, with no warning. That starts as all of them.
- If a pasted list has one search twice, the last score wins, and the button counts both lines. "c++ tutorial" and "c# tutorial" are one search.
- A comma in a pasted number starts a score, so "daily steps 7,500" is "daily steps 7" at 500. A score of "1,000" after a tab is refused.
- On a change sheet, text that a spreadsheet would run as a formula or turn into a number, such as "=Zen" or "1-2-3", gets a ' in front, which Excel shows. It isn't part of the field, and Characters doesn't count it.
- Export guards only formulas, so a spreadsheet may turn a phrase such as "007" or "24/7" into a number or a date.

The page:

- A market that's typed in a form but not picked isn't saved, and there's no warning. Press Enter to pick it.
- If two tabs edit one field, the later save wins.
- If another tab deletes a market whose form is open, the form becomes "Add a market", and saving it adds one.
- Mark as live doesn't check for a change that another tab saves in the moment before you press it, so its preview may then be wrong.
- Proposals are slow in a very large app. Opening or saving a listing takes about 5 seconds with 5,000 phrases, over 10 with 10,000, and longer still with a high keyword limit.
- A build from before live versions drops them when it saves the book.
- The page is served at the top of a site.

## Stet's parts

It uses the look, data_table, undo, dialog, toasts, tabs, tooltips, shortcuts, combobox, uploads and icons. It leaves out:

- diff_view, since the order of keywords doesn't matter, and a diff would show a moved word as a change. It also compares files by lines or documents by paragraphs, and the preview of Clean up banned words needs each short field whole, before and after.
- sortable, panes and tree_view, since nothing is ordered by hand, the columns stack on a phone, and the list of apps is only links under headings.
- menus, since every action fits on the screen. A word's card is drawn in place, as its list of losses can be long.
- tabs for the row of languages, which has to wrap and shares its row with buttons. The sections do use it.
- avatar, since an app's icon is a square.
