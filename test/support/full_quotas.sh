# Fills every quota of an open embassy, with the longest names, and gives it the largest capacity.
ministry=$(printf 'm%039d' 0)
owner=$(add_account "$ministry" ministry)
set_capacity 1000000000000000

# bundle N prints its name.
bundle() { printf '%s/%040d' "$ministry" "$1"; }

# described N… prints the body for a bundle of the size below that refers to those.
described() {
  for n; do bundle "$n"; echo; done | jq -cRn '{bytes: 20000000000, refers_to: [inputs]}'
}

# 50,000 bundles in a chain, each referring to the five before it, and 500 services that each need
# nearly all of them. With 485 references taken from the first few, that's 250,000 in all.
sql "
  create function named(n bigint) returns text return '$ministry/' || lpad(n::text, 40, '0');
  insert into bundle (name, ministry, bytes, refers_to)
    select named(n), '$ministry', 20000000000, array(
      select named(m) from generate_series(greatest(n - case when n between 6 and 490 then 4 else 5 end, 1), n - 1) m)
    from generate_series(1, 50000) n;
  insert into service select 's' || n, n, array[named(49500 + n)] from generate_series(1, 500) n;
  analyze bundle, service"
