# Reviews

## 2027-01-07, of ac1941d
I found two bugs. I found no wrong count, stranded step or panic.

### Bugs, worst first
**1. The main way forward is drawn as "Went back or tried again", though nobody went back.** Save what this prints as back.csv, and run `tmp/main back.csv --min 100`.

    python3 -c "
    print('session,step,time')
    paths = ['home cart payment'] * 60 + ['search cart payment'] * 60
    for i, path in enumerate(paths + ['home', 'search', 'email payment help cart']):
        for t, step in enumerate(path.split()): print(f's{i},{step},{t}')"

- Right answer: `cart → payment: 120` is "Moved on", with cart above payment, as it is without `--min`. No session visits any step twice, and 120 of the 121 that reach both steps do cart first.
- What it did: payment is above cart, and the arrow of 120 points up, in the key's orange for "Went back or tried again". The picture says that shoppers pay first, and then go back to pay again. NOTES.md's rule for going back allows this, but the order of the steps is what the map is for.
- One odd session does the same to the example shop. To `examples/shop.py 270`, add a session `email, payment, faq, address`. At `--min 100`, `delivery → payment: 108` turns from blue to orange.
- It also happens with no options. Take 1,000 sessions `/p/N, cart, payment`, each with its own N, and two sessions `payment, cart`. `cart → payment: 1000` is orange, even with `--detail 100 --steps 2000`.

**2. A crawler's passes over a large site take minutes, with the default `--steps`.** This log has 100 shoppers, and three passes over 200,000 pages that each miss a tenth of them. Run it with `--format text`.

    python3 -c "
    import random
    r = random.Random(1)
    print('session,step,time')
    for i in range(100):
        for t, step in enumerate(['cart', 'address', 'pay']): print(f'{i},{step},{t}')
    for b in range(3):
        for t, page in enumerate([p for p in range(200000) if r.random() < .9]): print(f'bot{b},/p/{page},{t}')"

- Right answer: a few seconds. It's 540,000 rows, and README.md gives 3 seconds for 8.5 million. The same log takes about a second with `--steps 3` or `--steps 1000000`. README.md warns that a crawler can fill the map, but only gives slow times for the layout and `--min`, and this uses neither.
- What it did: it took 149 seconds. 100,000 pages took 45 seconds, and 50,000 took 10.

### For the owner to decide
I saw each of these. They follow the rules in README.md and NOTES.md, or fall outside them, but could hurt a user. None gives a warning.
- **`--min` can hide a step's usual way in, and draw a far rarer one.** In back.csv, both arrows of 60 into cart are hidden, and its only way in is an arrow of 1. In the shop above, the only way into `address`, with its 189 visits, is an arrow of 1. This bears on the open question in NOTES.md.
- **A filtered log can be overwritten.** `grep -v help log.csv | tmp/main --out log.csv` replaces the log with the picture, and exits with 0.
- **Two stray quotes swallow the rows between them.** With a fourth column, the rows `a,cart,1,"big`, `b,cart,2,x` and `c,cart,3,tv 27"` give "1 session, 1 event". That's valid CSV, but a tab-separated export that doesn't quote its cells is read the same way.
- **A log that's cut short inside a numeric time is accepted.** A last row of `a,done,17993`, after times like 1799312400, draws `(start) → done`. A cut inside the seconds or the zone of an RFC 3339 time was refused.
- **One row out of place in a newest-first log reverses the ties in every session.** `a,payment,5`, `a,cart,5`, `b,payment,2`, `b,cart,1` gives `cart → payment` twice. Add `b,done,3` at the bottom, and a's move becomes `payment → cart`, which also makes a pair in either order.
- **Overlapping exports invent retries.** A session's rows given twice draw a loop on each of its steps.
- **The ids `0`, `unknown` and `NaN` are taken for real ones,** so each joins all its shoppers into one session.
- **Times can mislead.** With no zone, a cart at 02:59 and a payment at 02:01 after the clocks go back gives `payment → cart`. With times in milliseconds, `--gap 1800` splits a session at a pause of 10 seconds, though `--help` says that N is in seconds.
- **A pair with steps between its two is missed.** With `address, address_ok` and `delivery, delivery_ok` in either order, 60 to 40, the 40 are drawn as going back.
- **A dense picture is slow.** 200,000 random events among 100 steps took 15 seconds with `--steps 100`. Among 200 steps, I stopped it at 100 seconds. A more lifelike log took 12 seconds with `--steps 200`.

### What else I tried
- 4,000 random logs against a model of my own, with ties, shuffled and upside-down rows, and mixes of `--rules`, `--gap`, `--goal`, `--stop-at-goal` and `--steps`, at seven values of `--min` and two of `--detail`. The counts, endings, paths and the SVG's tooltips all agreed. Every arrow below N and every added step was needed, a lower `--min` took nothing away, and `--detail` kept the strongest routes.
- Bad and huge values of `--min`, the years 1 and 9999, a repeated header, mixed line endings, blank ids, and names with markup or control characters.
- `--out` onto the log through links, a pipe and a redirection, and onto a folder and a missing folder. A full standard output, and the program's output piped into itself.
- A raw export of 300,000 sessions with an address for each order, which took 2 to 4 seconds.

## 2027-01-07, of 7485889
The code is the same as in the review above, so its two bugs still stand, and I looked where it didn't. I found two more, both small and both on rare input. I found no wrong count, stranded step or panic.

### Bugs, worst first
**1. A rules file whose lines end in a bare CR loses its rules, with no warning.**

    printf '# mine\rignore ping\rdrop bot\r' > cr.rules
    printf 'session,step,time\na,cart,1\na,ping,2\nb,bot,1\n' | tmp/main --rules cr.rules --format text

- Right answer: "1 session, 1 event", or else a refusal. README.md says that each line has a rule, and that a rule which applies to no row gets a warning. A log with these line endings is refused, with "a CR isn't followed by an LF".
- What it did: "2 sessions, 3 events", with `ping` and `bot` on the map, and nothing on standard error. If the first line is `rename a => cart`, the rest of the file becomes part of the new name.

**2. An event in a leap second can be put after a later one.** The last leap second was in 2016, so this needs an old log.

    printf 'session,step,time\na,cart,2016-12-31T23:59:60.2Z\na,pay,2017-01-01T00:00:00.1Z\n' | tmp/main --format text

- Right answer: `cart → pay`. Both times are valid RFC 3339, the cart is 0.9 seconds earlier, and README.md says that a session follows its rows in order of time.
- What it did: `(start) → pay → cart`, and the session leaves at cart.

### For the owner to decide
I saw each of these. They follow the rules in README.md and NOTES.md, or fall outside them, but could hurt a user. None gives a warning.
- **Two stray sessions can turn a thousand retries into "Either order".** With 1,000 sessions `address, payment, declined, address, payment, done`, the arrow `declined → address` is orange. Add one session `declined, address` and one `address, declined`, and that arrow of 1,001 is purple. Only the list below the map shows that the pair rests on two sessions.
- **A retry passes for a pair if sessions begin in the middle of it.** 90 sessions `cart, payment, declined, payment, done` and 10 `declined, payment, done` put payment and declined in either order. `--gap` can make such sessions itself, when shoppers reload the declined page after a pause.
- **Only the last `--rules` is read.** With `--rules bots.rules --rules names.rules`, the first file's `drop` isn't applied. A repeated `--goal` or `--min` also takes the last.
- **Times from two sources can reverse the steps.** Seconds among milliseconds are accepted, so `cart` at 1799312400000 comes after `done` at 1799312420. `pay` at 09:30:00.400 comes after a `done` that was cut to 09:30:00.
- **A stand-in for a missing time is taken for a real one.** A `done` at `0` or `0001-01-01T00:00:00Z` draws `(start) → done → cart`.
- **A time like 20270107095959 is just a number.** So `--gap 1800` splits it from 20270107100000, one second later, and does that at every hour.
- **A stable sort into newest first reverses every tie.** Sorting `a,cart,5`, `a,payment,5`, `a,done,9` that way leaves cart above payment, and gives `payment → cart`.
- **More logs that are cut short are accepted.** A zone of `-03:30` that's cut to `-03` moves its event half an hour earlier. If the step is the last column, a cut makes a new step, such as `conf`.
- **Joined logs can be overwritten too.** `cat mon.csv tue.csv | tmp/main --out mon.csv`, where tue.csv has no header, replaces mon.csv with the picture.
- **The goal's share can round to all or none.** 9,996 of 10,000 is "100.0%", and 4 of 10,000 is "0.0%". The counts beside it are right.
- **One long name makes the picture too wide to read.** An address with a token of 2,100 characters gave a width of 20,787 pixels.
- **Thousands of rules are slow.** On a million different addresses, 5,000 rules like `rename */p/17/* => shoes` took 46 seconds. Without the first star they took 7.

### What else I tried
- 2,500 random logs against a model of my own, for what the last review's model left out: the pairs in the tables and the picture, which arrows are purple, repeats, the share that `--detail` cuts at, and the heading's totals. All agreed, and every SVG was well-formed XML.
- Two pictures in Chromium: the example shop at `--min 100`, and a map with names in capitals, Cyrillic and Hebrew, and with characters that XML forbids. Nothing was clipped or covered, though a made-up name of the widest Cyrillic capitals touched its box's edges.
- Sixteen odd forms of time, a byte order mark, the lines that refusals name, invisible ids, and names with joiners, flags or soft hyphens.
- `--out` onto a private file, a link, a dangling link and a named pipe, past a limit on file size, and from eight runs at once. The private file stayed private, and the failed save left the old file whole. Rules from a pipe, and closed input and output.
- A log of 4.7 GB through a pipe, a cell of 50 MB, and 200,000 columns. `--min` with 200,000 visible steps around a few busy ones took a second. Pictures of crawlers' passes over 2,000 to 100,000 pages, forward, backward and shuffled, took under 4 seconds each.
