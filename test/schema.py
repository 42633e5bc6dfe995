#!/usr/bin/env python3
"""Checks that src/database/today.sql shows what the migrations leave."""
import re
from pathlib import Path

from service import server, sql

TODAY = (Path(__file__).parent / "../src/database/today.sql").read_text()

# Has a line for each column, constraint and index in the current schema, but for the libraries'.
LAYOUT = """
    with own as (
      select oid, relname from pg_class
      where relnamespace = current_schema()::regnamespace and relkind = 'r'
        and relname !~ '^(st_|acted_once$)')
    select concat_ws(' ', relname, attname, format_type(atttypid, atttypmod), attnotnull,
        attgenerated, pg_get_expr(adbin, adrelid))
      from own join pg_attribute on attrelid = own.oid and attnum > 0 and not attisdropped
      left join pg_attrdef on (adrelid, adnum) = (attrelid, attnum)
    union all select concat_ws(' ', relname, conname, pg_get_constraintdef(pg_constraint.oid))
      from own join pg_constraint on conrelid = own.oid and contype <> 't'
    union all select pg_get_indexdef(indexrelid, 0, true)
      from own join pg_index on indrelid = own.oid"""

# server/db_rules makes a function for each rule, and triggers whose names start the same way.
CHECKS = """
    select 'rule ' || substr(proname, 9) from pg_proc
      where pronamespace = current_schema()::regnamespace and proname ~ '^st_rule_'
    union all select 'trigger ' || tgname from pg_trigger join pg_class on pg_class.oid = tgrelid
      where relnamespace = current_schema()::regnamespace and not tgisinternal and tgname !~ '^st_'"""


def assert_same(shown, real):
    shown, real = set(shown), set(real)
    assert real and shown == real, f"today.sql lacks {real - shown}, and wrongly has {shown - real}"


with server():
    shown = sql(f"begin; create schema today; set search_path = today; {TODAY} {LAYOUT}")
    assert_same(shown.splitlines(), sql(LAYOUT).splitlines())
    assert_same(re.findall(r"^-- ((?:rule|trigger) \w+):", TODAY, re.M), sql(CHECKS).splitlines())
