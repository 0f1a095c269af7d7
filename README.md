# Frost From Muffled Speech

Type what you'd say with your tongue stuck to a gatepost, and get a blueprint of the frost your breath would grow. Each sound that survives is a branching rule: long vowels stretch into ferns, short ones make spurs, huffs feather the edges, grunts fork, glides curl and a hum winds into hexagons.

Build it with `stet build -o frost`, and then:

    ./frost say "I did it for science"        # I ih ih hor hiyeh
    ./frost draw "I did it for science" -o sheet1.svg
    ./frost rescue "I did it for science" -o sheet2.svg
    ./frost compare "I regret nothing" "Fetch a kettle" -o annex.svg
    ./frost draw "mm" --seed 7 -o whimper.svg

Open the sheets in a browser. Without `-o`, the SVG is printed. The seed is 1 unless you give one, so use the same seed and rules for both sheets. The exit code is 2 for a wrong command line or rules file, and 1 if the drawing can't be saved.

## How words are heard and quoted
The endings 'll, 'd, 've and 's leave no sound, so "he'll" muffles as "he" and "you'd've" as "you". "You're" muffles as "your", "they're" as "there" and "we're" as "weer". Beyond this, pronunciation is a guess from spelling.

A sheet quotes the words that you meant as you typed them: “He'll”, “don't”, “Zoë”. A digit is quoted by its name, and a long word is cut short.

## Rewriting the rules
`./frost rules` prints the standard rules and explains their notation. A file of your own needs only the sounds that you change:

    echo 'ih = F F [+90 50% self] [-90 50% next] 70% self' > square.rules
    ./frost draw "I did it for science" --rules square.rules -o square.svg

A sheet takes well under a second. A rule with hundreds of side branches can take a minute.

## What's proved
- **Sentences that muffle to the same sounds, word for word, grow identical frost** from the same seed and rules. That words which are printed alike have the same sounds is only tested.
- **Branches never cross,** whatever the rules: a twig touches older frost at its own root or not at all. Writing those twigs into the SVG is only tested.
- The twigs that a sound's callout is chosen from are real ones that are recorded as that sound's, and there are some if the sound grew anything. That the record is right, and that the callout's dot and name match it, is only tested.
- The rescue melts exactly the twigs that its test finds to be in the water, and leaves the others. That test's geometry is only tested.

## What's only tested
- The phonetics, including the contractions, the reading of rules, and that the legend shows the rules in use.
- Words are quoted as they were typed. test/quotes.py checks everything that finished sheets put in quotation marks.
- With the standard rules, any lone sound frosts the post, the hinges and the bars, and a sound that's spoken once in a long speech still grows a branch.
- The channel runs unbroken from the jug to the ground, and under all of the stuck tongue.
- test/drawings.py reads finished sheets with geometry of its own, and checks the crossings, the callouts, the details and the melt.

Indexes and number ranges that aren't proved are checked at run time.
