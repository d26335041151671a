# Leaves the rows that earlier months would have, far faster than their requests could.

# unchecked STATEMENTS runs them with the database's rules off, though not its keys.
unchecked() {
  off= on=
  for table in bundle batch cargo old_copy erasure; do
    off="$off alter table $table disable trigger user;"
    on="$on alter table $table enable trigger user;"
  done
  sql "$off $1; $on"
}

# add_history bundles=N months=N per_batch=N status=STATUS is for a database with no batches. Each
# month, the bundles from health/1 on were sent and then had a new edition. Their batches have that
# status, and if it's confirmed, every line is erased.
add_history() (
  export "$@"
  : "${bundles:?} ${months:?} ${per_batch:?} ${status:?}"
  batches_a_month=$(((bundles + per_batch - 1) / per_batch))
  unchecked "
    create temp table line as
      select (month - 1) * $batches_a_month + (n - 1) / $per_batch + 1 as batch_id, n, month
      from generate_series(1, $months) month, generate_series(1, $bundles) n;
    insert into batch (id, service, status, bytes)
      select batch_id, 's' || (min(n) - 1) / 1000 * 1000 + 1, '$status', count(*) from line group by 1 order by 1;
    insert into cargo (batch_id, name, edition, bytes)
      select batch_id, 'health/' || n, month, 1 from line order by month, 2;
    insert into erasure select batch_id, name, edition, bytes from cargo where '$status' = 'confirmed';
    update bundle set edition = $months + 1 where name in (select name from cargo)"
)
