# Sourced by the scripts that use the library. It has no #!, so it isn't run as a test.

project=$(dirname "$0")/..

# Copies the project, without its tests, into the script's own folder.
copy_project() {
  mkdir -p src/proofs examples
  cp "$project"/package.stet .
  cp "$project"/src/*.stet src
  cp "$project"/src/proofs/*.stet src/proofs
  cp "$project"/examples/* examples
}

# Builds the program on standard input as ./NAME, from src/NAME/main.stet in a copy of the project.
build_job() {
  copy_project
  mkdir "src/$1"
  cat > "src/$1/main.stet"
  stet build "src/$1/main.stet" --dev -o "$1"
}
