#!/bin/sh
# Builds submissions with compilers that care what the source is called.
set -eu
. "$(dirname "$0")/helpers"

contest '"sh": {"build": ["sh", "-c", "[ ${0##*/} = Main.sh ] && sh -n \"$0\"", "{source}"],
  "run": ["sh", "{source}"], "control": "true"}'
add_test 1 8 8
submit ann/Main.sh cat
submit bo/2.sh 'echo 8'
submit cy/Main.sh 'if then'
expect_totals 'ann=100 bo=100 cy=0'
expect_text 'Runs: 3 made, 1 of them repeated alone, 0 reused, 0 skipped.'

needs javac

java_class() { echo "public class $1 { public static void main(String[] a) { $2 } }"; }

contest '"java": {"build": ["javac", "-d", "{program}", "{source}"], "time_percent": 500,
  "run": ["java", "-cp", "{program}", "Main"], "control": "'"$(java_class Main '')"'"}'
add_test 1 8 8
submit ann/Main.java "$(java_class Main 'System.out.println(8);')"
submit bo/2.java "$(java_class Main 'System.out.println(4 + 4);')"
submit cy/3.java "$(java_class Sum 'System.out.println(8);')"
expect_totals 'ann=100 bo=100 cy=0' --show cy
expect_text '    3.java:1: error: class Sum is public'
