# Checks README.md's examples against the programs in dist/. It runs in the package's folder.
set -e

# blocks LANGUAGE prints the lines of README.md's code blocks in that language.
blocks() { awk -v opening="\`\`\`$1" '/^```/ { is_inside = $0 == opening; next } is_inside' README.md; }

blocks c | diff - hosts/c/example.c

blocks console | sed 's#out/#dist/#g' > dist/readme.txt
sed -n 's/^\$ //p' dist/readme.txt | while read -r command; do
  printf '$ %s\n' "$command"

  # The proofreader exits with 1 if a word is wrong.
  sh -c "$command" < /dev/null || [ $? = 1 ]
done | diff dist/readme.txt -
