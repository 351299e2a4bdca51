# Sourced by the scripts that use the library. It has no #!, so it isn't run as a test.

# Builds the program on standard input as ./NAME, from src/NAME/main.stet in a copy of $project.
build_job() {
  mkdir -p "src/$1" src/proofs
  cp "$project"/package.stet .
  cp "$project"/src/*.stet src
  cp "$project"/src/proofs/*.stet src/proofs
  cat > "src/$1/main.stet"
  stet build "src/$1/main.stet" --dev -o "$1"
}
