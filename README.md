# Keyword Book

A consultancy's register of apps, their store listings and the search phrases that they should be found by. It shows which phrases each listing covers, and which words waste its space. It runs in the browser with no server, and is written in Stet, whose pages are experimental.

    stet run --watch    # serves it at http://127.0.0.1:8080, and needs Node 22.15 or later
    stet test           # some page tests need Chromium
    stet prove
    stet release        # writes site/dist, to be served at the top of a site

## Using it

It opens with three made-up apps. Open one, or add your own.

- **Listings** draws each field with a box for each character, and colors each word by what it earns. Press a word to pin it, ban it, or see every phrase and market that removing it would lose. Proposals for the leftover space are alongside. **Clean up all** sweeps the waste out of all the app's keyword fields.
- **Phrases** sets every phrase against every market. Paste in a list with your own scores, or export the table. A phrase earns its score, as points, in each market where it's wanted and covered.
- **Markets** says which listings count where.
- **Banned words** belong to the client, and apply to all of its apps.

Ctrl+Z undoes up to 100 changes, until you reload or another tab saves. The book is kept only in this browser, which has room for about 5 MB, so download it now and then from **Backups**.

## The rules, and how they're kept

The rules are in site/src/rules. These are **proved**, for every call that returns:

- **No proposed field exceeds its limit or includes a banned word.** That covers keywords, subtitles and titles. It holds because each addition is checked, on every call, before it's kept (advice.stet, proposals.stet).
- **Words from different listings never combine.** A phrase is covered in a market exactly when one listing that counts there holds all of its words (coverage.stet, standings.stet).
- **Pinned words survive every bulk cleanup,** which changes nothing but keywords. Pinned keywords survive every proposal too (cleanup.stet, advice.stet).
- Given the listings before and after a change, its preview has every phrase and market that's lost, and none of the app's others (coverage.stet).
- Cleaning a listing never costs it a phrase that's wanted where it counts, unless that phrase has a banned word (cleanup.stet).

These are **only tested**:

- Splitting text into words, which all of those proofs start from, and telling that another spelling is the same banned word.
- That a useful proposal is found. The search is a heuristic for one listing at a time, and may miss the best field.
- Each word's verdict, taking a word out of a field, the gains in a preview, and all the totals.
- Everything that the page draws and saves, and that it hands the right app and bans to the rules.

## Where the brief is silent

- **If a keyword is both pinned and banned,** or the pinned ones alone are over the limit, no keyword field could keep every rule. So nothing is proposed for that listing, and the page says why. A cleanup keeps the word, and it stays flagged.
- A word is a run of letters and digits, so "wi-fi" is two and "c++" is "c". Case doesn't matter, but accents and plurals do. A listing's three fields combine, in any order.
- A ban is on a whole word. Chinese, Japanese and Thai are only split at spaces and punctuation, so type a phrase's words apart. In those scripts a ban also catches any run that contains it.
- Limits start at 30, 30 and 100, and each app can have its own. They count Unicode code points, including commas. Keywords are saved in lower case, with only commas between.
- You can record a field that's too long or has a banned word, since that may be what the client has. It's flagged as a field to fix.
- A proposal keeps unused keywords where there's room. It only gives up an earning word that isn't banned in an offer that's labeled as a trade. A longer title or subtitle is only offered when the keywords can gain nothing without one.

## Stet's parts

It uses the look, data_table, undo, dialog, toasts, tabs, tooltips, shortcuts, combobox, uploads and icons. It leaves out:

- diff_view, since the order of keywords doesn't matter, and a diff would show a moved word as a change.
- sortable, panes and tree_view, since nothing is ordered by hand, the columns stack on a phone, and the list of apps is only links under headings.
- menus, since every action fits on the screen. A word's card is drawn in place, as its list of losses can be long.
- tabs for the row of languages, which has to wrap and shares its row with buttons. The sections do use it.
- avatar, since an app's icon is a square.
