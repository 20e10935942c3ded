#!/bin/sh
# Tests what the launcher prints, and what it does to its file. Each check has a folder to itself.
set -eu
. test/support/build.sh
. test/support/launcher_checks.sh

compile cpp/launcher/launcher.cpp

a_hunt_finds_the_fault() {
  launch hunt.json
  expect_said '^Last good: build 57 '
  expect_said '^First bad: build 59 '
  expect [ "$(grep -c stray "$said")" = 0 ]
}
check a_hunt_finds_the_fault

a_paused_hunt_ends_as_one_that_was_not() {
  launch whole.json
  launch parts.json 20
  expect_said '^Paused after 20 trials'
  launch parts.json
  expect_said '^Settled'
  expect cmp whole.json parts.json
}
check a_paused_hunt_ends_as_one_that_was_not

a_new_history_is_written_only_for_a_trial_or_a_setting() {
  launch n.json 0
  expect_said '^Paused after 0 trials, with 100% confidence\.$'
  expect_files

  launch --strays 50 n.json 0
  expect grep -q '"trials":\[\]' n.json
  launch n.json 0
  expect [ "$(tail -n 1 "$said")" = 'Crashes put down as strays: 0 (allowing for one run in 50)' ]
}
check a_new_history_is_written_only_for_a_trial_or_a_setting

a_settled_hunt_makes_no_trial_until_its_setting_changes() {
  launch a.json
  expect_said '^Settled after 73 trials'
  tail -n 4 "$said" > report.txt
  cp a.json settled.json

  launch a.json
  expect cmp report.txt "$said"
  expect cmp settled.json a.json

  launch --strays 1000 a.json
  expect [ "$(grep '^ *[0-9]*\. ' "$said")" = ' 74. build 59: crash' ]
  expect_said '^Settled after 74 trials, with 98% confidence\.$'
  expect_said '^Last good: build 57 '
  expect_said '^First bad: build 59 '
}
check a_settled_hunt_makes_no_trial_until_its_setting_changes

# Usage: expect_refused WORDS < HISTORY. The launcher has to give that error, and change nothing.
expect_refused() {
  tee refused.json > as_given.json
  expect_status 1 refused.json
  expect grep -q "$1" "$errors"
  expect cmp refused.json as_given.json
}

a_history_that_was_cut_short_is_refused() {
  launch whole.json
  head -c 500 whole.json | expect_refused "can't be read"
}
check a_history_that_was_cut_short_is_refused

an_empty_file_is_not_taken_for_a_new_history() {
  expect_refused "the saved history can't be read" < /dev/null
}
check an_empty_file_is_not_taken_for_a_new_history

a_history_whose_builds_differ_in_any_way_is_refused() {
  launch paused.json 20
  expect_other_archive() {
    sed "$1" paused.json | expect_refused "another archive's history" || fail "after sed '$1'"
  }

  expect_other_archive 's/"build \([0-9]\)/"real \1/g'
  expect_other_archive 's/"2026-/"2027-/g'
  expect_other_archive 's/"2026-04-/"2026-05-/g'
  expect_other_archive 's/],"rarity"/,{"name":"build 90","date":"2026-04-07"}&/'
  expect_other_archive 's/{"name":"build 0","date":"2026-01-01"},//'
  for build in $(seq 0 89); do
    expect_other_archive "s/\"build $build\"/\"other\"/"
  done
  for build in $(seq 0 88); do
    # This gives a build the date of the next one.
    dates="\(\"build $build\",\"date\":\)[^}]*\(},[^,]*,\"date\":\)\([^}]*\)"
    expect_other_archive "s/$dates/\1\3\2\3/"
  done
}
check a_history_whose_builds_differ_in_any_way_is_refused

a_hunt_among_strays_finds_the_fault_and_counts_them() {
  launch --strays 10 hunt.json
  expect_said '^Last good: build 57 '
  expect_said '^First bad: build 59 '
  strays=$(awk '$4 == "crash" && $3 + 0 <= 57' "$said" | wc -l)
  expect [ "$strays" -gt 0 ]
  expect_said "^Crashes put down as strays: $strays (allowing for one run in 10)"
}
check a_hunt_among_strays_finds_the_fault_and_counts_them

a_resumed_hunt_keeps_its_setting_and_its_archive_keeps_the_strays() {
  launch --strays 10 whole.json
  launch parts.json 20 --strays 10
  expect_said 'one run in 10)'
  launch parts.json
  expect cmp whole.json parts.json
}
check a_resumed_hunt_keeps_its_setting_and_its_archive_keeps_the_strays

the_option_changes_the_setting_even_with_no_trial_to_make() {
  launch --strays 10 hunt.json
  sed 's/"stray_rarity":10,/"stray_rarity":20,/' hunt.json > expected.json
  launch --strays 20 hunt.json 0
  expect_said 'one run in 20)'
  expect cmp expected.json hunt.json
}
check the_option_changes_the_setting_even_with_no_trial_to_make

a_bad_setting_changes_no_history_and_begins_none() {
  launch --strays 10 old.json
  cp old.json untouched.json

  # Usage: expect_no_change STATUS ARGUMENTS
  expect_no_change() {
    refusal=$1
    shift
    for history in old.json new.json; do expect_status "$refusal" $history "$@"; done
    expect cmp old.json untouched.json
    expect_files old.json untouched.json
  }

  for bad in 1 1000001 -5 0; do expect_no_change 1 --strays $bad; done
  for bad in '' ten 2.5 99999999999999999999; do expect_no_change 2 --strays "$bad"; done
  expect_no_change 2 --strays
  expect_no_change 2 --strays 10 20 30
}
check a_bad_setting_changes_no_history_and_begins_none

# Usage: expect_usage ARGUMENTS. The launcher has to give just its usage line, and write nothing.
expect_usage() {
  expect_status 2 "$@"
  [ "$(cat "$said" "$errors")" = 'usage: launcher [--strays N] HISTORY_FILE [MAX_TRIALS]' ] &&
    [ -z "$(ls -A)" ] || fail "launcher $*: wasn't refused with just the usage line"
}

an_unknown_option_gets_the_usage_line() {
  expect_usage --help
  expect_usage -h 0
  expect_usage --strays=10 20

  # Whatever follows the dash, it can't stand for any part of a good command, or be added to one.
  for option in - -- -0 -5 -x --x --stray --strays= --strays10 --STRAYS -strays '- a' -/a \
    --a.json; do
    for command in @ '@ 0' '@ 2' 'h @' '@ h' '@ h 2' 'h @ 2' 'h 2 @' '@ 10 h' 'h @ 10' \
      '--strays 10 @' '@ --strays 10' '@ 2 --strays 10' 'h --strays 10 @'; do
      set --
      for word in $command; do
        if [ "$word" = @ ]; then set -- "$@" "$option"; else set -- "$@" "$word"; fi
      done
      expect_usage "$@"
    done
  done
}
check an_unknown_option_gets_the_usage_line

a_history_can_have_a_name_that_begins_with_a_dash() {
  launch ./-odd 2
  expect_said '^Paused after 2 trials'
  launch "$PWD/-odd" 0
  expect_said '^Paused after 2 trials'
}
check a_history_can_have_a_name_that_begins_with_a_dash

# The link's target is relative to the link's folder, and not to the one that the launcher runs in.
trials_made_through_a_link_are_saved_where_it_points() {
  launch whole.json
  mkdir hunts
  launch hunts/target.json 20
  ln -s target.json hunts/link.json
  launch hunts/link.json
  expect cmp whole.json hunts/target.json
  expect [ -L hunts/link.json ]
}
check trials_made_through_a_link_are_saved_where_it_points

a_history_that_is_out_of_reach_is_not_taken_for_a_new_one() {
  ln -s unplugged/hunt.json dangling.json
  expect_status 1 dangling.json
  expect [ -L dangling.json ]
  expect_status 1 unplugged/hunt.json 0
}
check a_history_that_is_out_of_reach_is_not_taken_for_a_new_one

what_is_printed_to_a_closed_stream_stays_out_of_the_history() {
  launch usual.json 20
  "$launcher" closed.json 20 >&- 2>&- || fail "the launcher failed"
  stdbuf -o0 "$launcher" closed.json 0 >&- 2>&- || fail "the launcher failed with no buffer"
  expect cmp usual.json closed.json
}
check what_is_printed_to_a_closed_stream_stays_out_of_the_history

a_save_that_fails_leaves_the_last_history_and_no_other_file() {
  launch paused.json 20
  cp paused.json hunt.json
  (trap '' XFSZ; ulimit -f 1; expect_status 1 hunt.json)
  expect cmp paused.json hunt.json
  expect_files hunt.json paused.json
}
check a_save_that_fails_leaves_the_last_history_and_no_other_file

names_that_differ_by_an_ending_are_separate_hunts_whichever_is_begun_first() {
  for ending in new lock; do
    mkdir $ending
    launch $ending/hunt.$ending 30
    launch $ending/hunt 1
    launch $ending/hunt.$ending 0
    expect_said '^Paused after 30 trials'
    launch $ending/hunt 0
    expect_said '^Paused after 1 trials'

    launch $ending/first 1
    launch $ending/first.$ending 30
    expect_said '^Paused after 30 trials'
  done
}
check names_that_differ_by_an_ending_are_separate_hunts_whichever_is_begun_first

no_history_is_reached_through_a_link_whose_name_differs_by_an_ending() {
  launch keep.json 30
  cp keep.json untouched.json
  ln -s keep.json hunt.json.new
  launch hunt.json 1
  expect_said '^Paused after 1 trials'
  expect [ "$(readlink hunt.json.new)" = keep.json ]
  expect cmp keep.json untouched.json
}
check no_history_is_reached_through_a_link_whose_name_differs_by_an_ending

a_new_mode_comes_from_the_umask_and_saving_keeps_any_other() {
  umask 022
  launch hunt.json 5
  expect [ "$(stat -c %a hunt.json)" = 644 ]

  trials=5
  for mode in 600 664; do
    chmod $mode hunt.json
    launch hunt.json 1
    trials=$((trials + 1))
    expect_said "^Paused after $trials trials"
    expect [ "$(stat -c %a hunt.json)" = $mode ]
  done
}
check a_new_mode_comes_from_the_umask_and_saving_keeps_any_other

two_launchers_that_begin_one_history_together_lose_no_trial() {
  launch alone.json 20
  for _ in $(seq 10); do
    rm -f shared.json
    "$launcher" shared.json 10 > /dev/null 2>&1 &
    "$launcher" shared.json 10 > /dev/null 2>&1 &
    wait
    expect cmp alone.json shared.json
  done
}
check two_launchers_that_begin_one_history_together_lose_no_trial

# Under whatever name, each succeeds, each trial is reported once, and the history has them all.
many_launchers_at_once_act_as_if_they_took_turns() {
  ln -s shared.json alias.json
  for count in 3 8 24; do
    rm -f shared.json alone.json said.*
    launch shared.json 1
    cp "$said" said.0
    for number in $(seq $count); do
      name=$([ $((number % 2)) = 0 ] && echo shared || echo alias)
      { "$launcher" "$name.json" 3 2> /dev/null || echo "$number. failed"; } > "said.$number" &
    done
    wait

    launch alone.json $((1 + 3 * count))
    grep '[0-9]\. ' "$said" > trials_alone.txt
    cat said.* | grep '[0-9]\. ' | sort -n | expect diff trials_alone.txt -
    expect cmp alone.json shared.json
  done
}
check many_launchers_at_once_act_as_if_they_took_turns

a_killed_launcher_leaves_a_history_that_the_next_can_finish() {
  launch whole.json
  for delay in $(seq 0.001 0.001 0.020); do
    rm -f killed.json
    timeout --foreground -s KILL "$delay" "$launcher" killed.json > /dev/null || true
    expect timeout 60 "$launcher" killed.json > /dev/null
    expect cmp whole.json killed.json
  done
}
check a_killed_launcher_leaves_a_history_that_the_next_can_finish
