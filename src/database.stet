// The tables, and the rules that the database keeps whichever route writes to them.
import server/db
import server/db_rules
import server/idempotency_sql

pub type Migrations {}

// At startup the server runs any of these that it hasn't run before. To change a table, add a step
// at the end, and never edit one that has run.
pub Migrations is db.Schema {
  steps = [
    // Another app has another id, so neither starts on the other's database.
    db.app_id("e20ceb7406898254"),
    idempotency_sql.create_table,
    db.step(
      "create_account",
      """
        create table account (
          id bigserial primary key,
          name text not null,
          role text not null check (role in ('member', 'staff', 'whip')),
          token_hash bytea unique);
        insert into account (name, role) values ('admin', 'whip')
        """,
    ),
    db.step(
      "create_member",
      """
        create table member (
          id bigint primary key references account,
          workload_limit integer not null check (workload_limit >= 0))
        """,
    ),
    db.step(
      "create_committee",
      """
        create table committee (
          id bigserial primary key,
          name text not null,
          parent_id bigint references committee,
          places integer not null check (places >= 0),
          substitute_places integer not null check (substitute_places >= 0));
        create index committee_by_parent on committee (parent_id)
        """,
    ),
    db.step(
      "create_post",
      """
        create table post (
          committee_id bigint not null references committee,
          member_id bigint not null references member,
          kind text not null check (kind in ('member', 'substitute', 'chair')),
          primary key (committee_id, member_id, kind));
        create index post_by_member on post (member_id);
        create unique index one_chair on post (committee_id) where kind = 'chair';
        create unique index one_place_each on post (committee_id, member_id) where kind <> 'chair'
        """,
    ),

    // These two have a message because staff can run into them, by lowering a limit.
    db_rules.always(
      "committee_has_places",
      "committee",
      """
        places >= (select count(*) from post where committee_id = committee.id and kind = 'member')
        and substitute_places >=
          (select count(*) from post where committee_id = committee.id and kind = 'substitute')
        """,
      message: "The committee would have fewer places than are filled.",
    ),
    db_rules.always(
      "member_within_workload",
      "member",
      "workload_limit >= (select count(*) from post where member_id = member.id)",
      message: "The member would hold more posts than their workload limit.",
    ),
    db_rules.always(
      "chair_sits_on_committee",
      "post",
      """
        kind <> 'chair' or exists (
          select 1 from post place
          where place.committee_id = post.committee_id and place.member_id = post.member_id
            and place.kind = 'member')
        """,
    ),
    db_rules.always(
      "sits_on_parent",
      "post",
      """
        not exists (
          select 1 from committee
          where committee.id = post.committee_id and committee.parent_id is not null
            and not exists (
              select 1 from post place
              where place.committee_id = committee.parent_id and place.member_id = post.member_id
                and place.kind = 'member'))
        """,
    ),
    db.step(
      "create_draft",
      """
        create table draft (
          id bigserial primary key,
          title text not null,
          author_id bigint not null references account,
          status text not null default 'open' check (status in ('open', 'published', 'overtaken')),
          revision bigint not null default 0);
        create index draft_by_status on draft (status, id)
        """,
    ),
    db_rules.on_update("closed_draft_is_final", "draft", "old.status = 'open'"),
    db.step(
      "create_move",
      """
        create table move (
          id bigserial primary key,
          draft_id bigint not null references draft on delete cascade,
          action text not null check (action in ('appoint', 'remove', 'release')),
          member_id bigint not null references member,
          committee_id bigint references committee,
          kind text check (kind in ('member', 'substitute', 'chair')),
          check ((action = 'release') = (committee_id is null)),
          check ((action = 'release') = (kind is null)),
          unique (draft_id, member_id, committee_id, kind));
        create unique index one_release_each on move (draft_id, member_id) where action = 'release';
        create index move_by_draft on move (draft_id, id)
        """,
    ),
    db.step(
      "add_draft_overtaken_by",
      """
        alter table draft
          add column overtaken_by bigint references draft,
          add check ((status = 'overtaken') = (overtaken_by is not null))
        """,
    ),
    db.step(
      "create_notice",
      """
        create table notice (
          id bigserial primary key,
          draft_id bigint not null references draft,
          member_id bigint not null references member,
          sent_at timestamptz not null default now(),
          changes jsonb not null,
          unique (draft_id, member_id));
        create index notice_by_member on notice (member_id, id)
        """,
    ),
    db.step(
      "create_preference",
      """
        create table preference (
          member_id bigint not null references member,
          committee_id bigint not null references committee,
          rank integer not null,
          primary key (member_id, rank),
          unique (member_id, committee_id))
        """,
    ),

    // The proof that no automatic removal is missed takes this for granted.
    db_rules.always(
      "parent_is_full_committee",
      "committee",
      """
        not exists (
          select 1 from committee parent
          where parent.id = committee.parent_id and parent.parent_id is not null)
        """,
    ),

    // A proof can't see what a statement does, so these three check a publication's rows.
    db_rules.on_update(
      "publication_tells_everyone",
      "draft",
      """
        new.status <> 'published'
        or (select count(*) from notice where draft_id = new.id) = (select count(*) from member)
        """,
    ),
    db_rules.on_insert(
      "notice_is_of_publication",
      "notice",
      "exists (select 1 from draft where id = new.draft_id and status = 'published')",
    ),
    db_rules.on_update(
      "overtaken_by_publication",
      "draft",
      """
        new.overtaken_by is null or exists (
          select 1 from draft winner where winner.id = new.overtaken_by and winner.status = 'published')
        """,
    ),

    // A sequence skips the ids that a rolled-back publication took, and members would see the gap.
    db.step(
      "number_notices_without_gaps",
      """
        create function next_notice_id() returns bigint volatile language sql
          as 'select coalesce(max(id), 0) + 1 from notice';
        alter table notice alter column id set default next_notice_id()
        """,
    ),

    // A stored token would keep the admin's account open after ADMIN_TOKEN was changed.
    db.step(
      "admin_has_no_stored_token",
      """
        update account set token_hash = null where id = 1;
        alter table account add constraint admin_has_no_stored_token
          check (id <> 1 or token_hash is null)
        """,
    ),

    // The rules about publishing and overtaking only look at updates.
    db_rules.on_insert("draft_begins_open", "draft", "new.status = 'open'"),
    db.step(
      "add_move_workload_limit",
      """
        alter table move add column workload_limit integer
          constraint only_a_release_has_a_limit
            check (workload_limit is null or action = 'release' and workload_limit between 0 and 30)
        """,
    ),

    // An older copy of the server, if one were left running by mistake, would publish only the
    // posts.
    db_rules.on_update(
      "publication_sets_limits",
      "draft",
      """
        new.status <> 'published' or not exists (
          select 1 from move join member on member.id = move.member_id
          where move.draft_id = new.id and move.workload_limit <> member.workload_limit)
        """,
    ),

    // The names that a publication's notices use. Saving each notice's text instead could take
    // 100 MB a publication. Earlier notices keep the names that they have when this runs.
    db.step(
      "create_notice_name",
      """
        create table notice_name (
          draft_id bigint not null references draft,
          committee_id bigint not null references committee,
          name text not null,
          parent_name text,
          primary key (draft_id, committee_id));
        insert into notice_name
        select draft.id, committee.id, committee.name, parent.name
        from draft, committee left join committee parent on parent.id = committee.parent_id
        where draft.status = 'published'
        """,
    ),
    db_rules.on_update(
      "publication_keeps_names",
      "draft",
      """
        new.status <> 'published'
        or (select count(*) from notice_name where draft_id = new.id) = (select count(*) from committee)
        """,
    ),

    // Once a notice has been sent, it always reads the same.
    db_rules.on_update("notice_is_final", "notice", "false"),
    db_rules.on_delete("notice_is_kept", "notice", "false"),
    db_rules.on_update("notice_name_is_final", "notice_name", "false"),
    db_rules.on_delete("notice_name_is_kept", "notice_name", "false"),
  ]
}
