# Tests the proofread program that's given. It runs in the package's folder.
set -e
program=$1
rules=sample/velmish.rules

# expect STATUS OUTPUT ARGUMENT... runs the program on this function's standard input.
expect() {
  wanted="$1 $2"
  shift 2
  status=0
  output=$("$program" "$@" 2>&1) || status=$?
  if [ "$status $output" != "$wanted" ]; then
    printf 'FAILED: expected\n%s\nbut got\n%s\n' "$wanted" "$status $output"
    exit 1
  fi
}

expect 1 "1: skol: unknown; try sköl, stor
2: Lamporne: older spelling; the 1952 reform replaced it, and today it's Lamporna
2: qvarnen: older spelling; the 1952 reform replaced it, and today it's kvernen
2: ustor: forbidden; try stor, dator, unustor
2: vindfisk: unknown; try vindsfisk, mildfisk, sinefisk
3: Fjällampa: older spelling; the 2011 reform replaced it, and today it's Fjälllampa
4: Husmuserna: unknown; try Husmössen, Hushuserna, Husljuserna
4: sjöng: older spelling; the 2011 reform replaced it, and today it's sjungede" \
  $rules < sample/letter.txt

echo Urosor | expect 0 "1: Urosor: ur[ancient, drops r] + rosa[noun] + or[plural, drops a]" --explain $rules
echo Husmössen | expect 0 \
  "1: Husmössen: hus[noun] + [noun-noun] + mus[noun] + [plural, irregular: möss] + en[definite-plural]" --explain $rules
echo "i'morgon I’morgon i’morgn imorgon" | expect 1 "1: i’morgn: unknown; try i’morgon
1: imorgon: unknown; try i'morgon, morögon" $rules

# A tilde stands for a soft hyphen.
hyphenate() { sed "s/~/$(printf '\302\255')/g"; }
echo "tal~land vind~fisk us~tor Hus~mu~ser~na" | hyphenate | expect 1 "$(echo "1: tal~land: unknown; try talland
1: vind~fisk: unknown; try vindsfisk, mildfisk, sinefisk
1: us~tor: unknown; try stor, dator, unustor
1: Hus~mu~ser~na: unknown; try Husmössen, Hushuserna, Husljuserna" | hyphenate)" $rules

french=dist/french.rules
printf '%s\n' "class n done" "stems n ami eau clef presqu'île" "stems done aujourd’hui" \
  "prefix the n -> done" "form add l' before [ae]" > $french
echo "l'ami l’ami L’ami L’AMI aujourd'hui aujourd’hui presqu’île ‘ami’" | expect 0 "" $french

elided=dist/elided.rules
printf '%s\n' "class n" "stems n un po' 's 'n' ca'" "forbid un'" "reform 1" "respell n ca' casa" > $elided
echo "un po' po’ PO' 's 'n' 'po' ‘po’ 'un" | expect 0 "" $elided
echo "un' ca’ po 'xyz' ‘un’" | expect 1 "1: un': forbidden; try 'n', un, po'
1: ca’: older spelling; the 1 reform replaced it, and today it's casa
1: po: unknown; try po', 's, un
1: xyz: unknown
1: un’: forbidden; try un, ’n’, po’" $elided
echo "p~o'" | hyphenate | expect 1 "$(echo "1: p~o: unknown; try po', 's, un" | hyphenate)" $elided
printf '%s\r\n' "’N’ ‘PO’" "CA’" "" "UN'" | expect 1 "1: ’N’: 'n'[n]
1: PO’: po'[n]
2: CA’: older spelling; the 1 reform replaced it, and today it's CASA
4: UN': forbidden; try 'N', UN, PO'" --explain $elided

printf 'mor\0hus' | expect 0 "" $rules
expect 0 "" $rules < /dev/null
printf '\nsk\366l' | expect 1 "$(printf '2: sk\366l: not UTF-8')" $rules

expect 2 "sample/letter.txt:1: no rule begins with \`Orlin\`" sample/letter.txt < /dev/null
expect 2 "missing: No such file or directory" missing < /dev/null
expect 2 "usage: proofread [--explain] RULEBOOK < DOCUMENT" --explain < /dev/null
