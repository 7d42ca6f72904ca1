# Reads the counts in a key, for test/levels.sh and slow/largest_levels.sh. The ranges are written
# apart from the program's, so that one slip can't change both.

# Checks that the key $1 has $3 counts that are in the range of the level $2.
has_counts_in_range() {
  case $2 in
    easy) range='[2-7]' ;;
    medium) range='[2-9]|1[01]' ;;
    hard) range='[4-9]|1[0-5]' ;;
  esac

  [ "$(grep -cE ">($range) crossings" "$1")" = "$3" ]
}
