# Functions that the scripts share. With no #! line, this isn't run as a test.

# Ends the script as one that can't run on this machine, for the given reason.
skip() { echo "$1" > "$SKIP_FILE"; exit 0; }

# Prints a CSV file of the products from $1 to $2, with the measures a and b.
rows() { echo id,a,b; seq "$1" "$2" | awk '{print $1 "," $1 % 1000 "," $1 % 777}'; }

# Prints the `work` line at the end of the file `answer`, and sets $reads, $entries and $lookups.
read_work() {
  tail -n 1 answer | tee work_line
  IFS=' =/' read -r _ _ reads entries _ lookups < work_line
}
