# A script sources this to try the package from other projects, as a user would. They're made side by
# side in a scratch folder, which is removed when the script ends.

package=$PWD
scratch=$(mktemp -d)
trap 'rm -rf "$scratch"' EXIT

# Makes a program with no source files, adds this package to it as net/groupscope, and goes there.
new_program() {
  cd "$scratch"
  stet new program tool empty
  cd program
  rm -f src/*
  stet add "$package" net/groupscope
}

# Copies the project fixtures/$1, and goes to the copy. Each fixture has a package.stet, which
# also keeps this package's own checks out of it.
copy_fixture() {
  cp -R "$package/fixtures/$1" "$scratch"
  cd "$scratch/$1"
}

# Prints README.md's first block in the language $2 below the heading $1.
readme_block() {
  sed -n "/^## $1\$/,\$p" "$package/README.md" | sed "1,/^\`\`\`$2\$/d" | sed '/^```$/,$d'
}
