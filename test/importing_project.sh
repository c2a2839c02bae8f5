# The shell scripts source this. It moves to an empty project that imports the package, and removes
# that project on exit. `$package` is the package's folder.

package=$PWD
project=$(mktemp -d)
trap 'rm -rf "$project"' EXIT
cd "$project"

stet new . tool empty
stet add "$package" local/depends
rm -f src/*.tests
