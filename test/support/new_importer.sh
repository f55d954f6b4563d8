# A script sources this from the package's folder. It makes an empty program that imports the
# package as local/iceberg, and moves to that program's folder, which is removed as the script ends.
package=$PWD
app=$(mktemp -d)
trap 'rm -rf "$app"' EXIT
stet new "$app/importer" tool empty
cd "$app/importer"
stet add "$package" local/iceberg

# Adds a line to the program's limits, as in `allow 'may edit staff.bin'`.
allow() {
  awk -v line="$1" '{ print } /^limits / { print "  " line }' package.stet > "$app/package.stet"
  mv "$app/package.stet" package.stet
}
