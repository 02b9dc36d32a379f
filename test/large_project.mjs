#!/usr/bin/env node
// An editor gives the built server 3,000 tasks, in folders five deep, and a reader catches up on them
// a screen at a time. Each has to be shown exactly once. Then they're archived and moved about, and the reader
// ignores the archive and is given every task there. Last come the deepest folders, with the longest
// names and notes. The editor is told of none of it. This prints how long a report takes.
import assert from "node:assert/strict";
import { spawn } from "node:child_process";
import { setTimeout as sleep } from "node:timers/promises";

const { PROGRAM, URL: site } = process.env;
const password = "a-long-test-password";
const editor = { email: "admin@example.com", cookie: "" };
const reader = { email: "maya@example.com", cookie: "" };
let printed = "";

const edit = (path, parameters) => callAs(editor, path, parameters);
const call = (path, parameters) => callAs(reader, path, parameters);

async function callAs(person, path, parameters = {}) {
  const reply = await fetch(new URL(`/_calls/${path}`, site), {
    method: "POST",
    headers: { "content-type": "application/json", cookie: person.cookie },
    body: JSON.stringify(parameters),
  });
  const body = await reply.text();
  assert.equal(reply.status, 200, `${path}: ${body}`);
  person.cookie ||= reply.headers.getSetCookie().map((line) => line.split(";")[0]).join("; ");
  return JSON.parse(body);
}

async function waitForServer() {
  for (let tries = 0; tries < 300; tries++) {
    if (await fetch(new URL("/healthz", site)).then((reply) => reply.ok, () => false)) return;
    await sleep(100);
  }
  assert.fail("the server didn't start");
}

// With SMTP=log, the server prints each invitation.
async function signIn() {
  await edit("account/sign_in", { email: editor.email, password });
  await edit("people/invite", { name: "Maya", email: reader.email, role: "member" });
  const link = /\/reset#(\w+)"/;
  for (let tries = 0; tries < 300 && !link.test(printed); tries++) await sleep(100);
  await call("reset/set_password", { code: printed.match(link)[1], password });
  await call("account/sign_in", { email: reader.email, password });
}

async function addItems() {
  const ids = [];
  for (let branch = 0; branch < 30; branch++) {
    let folder_id = "project";
    for (let depth = 0; depth < 5; depth++) {
      folder_id = await edit("items/add", { folder_id, kind: "folder", name: `Folder ${branch}` });
      const tasks = Array.from({ length: 20 }, (_, i) =>
        edit("items/add", { folder_id, kind: { task: "to_do" }, name: `Task ${i}`.padEnd(200, "é") }));
      ids.push(folder_id, ...(await Promise.all(tasks)));
    }
  }
  return ids;
}

async function timedReport(label) {
  const start = performance.now();
  const report = await call("catch_up/report");
  const middle = performance.now();
  assert.equal((await edit("catch_up/report")).total, 0);
  const [readers, editors] = [middle - start, performance.now() - middle].map(Math.round);
  console.log(`A report with ${label} took ${readers} ms, and the editor's ${editors} ms.`);
  return report;
}

async function catchUp() {
  const seen = [];
  let report = await timedReport("everything waiting");
  for (let screens = 0; report.total > 0 && screens < 100; screens++) {
    const shown = report.entries.map((entry) => entry.id);
    await call("catch_up/mark_seen", { revision: report.revision, shown });
    seen.push(...shown);
    report = await call("catch_up/report");
  }
  return seen;
}

async function archiveEverything() {
  const tops = (await call("outline/list")).filter((it) => it.item.folder_id === "project");
  const folder_id = await edit("items/add", { folder_id: "project", kind: "folder", name: "Archive" });
  for (const { id } of tops) await edit("items/move", { id, from: "project", folder_id });
  assert.equal((await catchUp()).length, tops.length + 1);
  return folder_id;
}

async function moveToAndFro(id) {
  const away = await edit("items/add", { folder_id: "project", kind: "folder", name: "Away" });
  for (let round = 0; round < 5; round++) {
    for (const [from, folder_id] of [["project", away], [away, "project"]]) {
      await edit("items/move", { id, from, folder_id });
      const { revision } = await call("catch_up/report");
      await call("catch_up/mark_seen", { revision, shown: [id, away] });
    }
  }
  assert.equal((await timedReport("ten more moves marked")).total, 0);
}

async function takeEveryTask() {
  const me = (await edit("people/list")).find((it) => it.email === reader.email);
  const tasks = (await call("outline/list")).filter((it) => it.item.kind !== "folder").map((it) => it.id);
  for (let start = 0; start < tasks.length; start += 20) {
    await Promise.all(tasks.slice(start, start + 20).map((id) =>
      edit("items/assign", { id, from: null, to: me.id })));
  }
  await call("watching/set_reports_own", { is_on: false });
  assert.equal((await call("catch_up/report")).total, 0);
  await call("watching/set_reports_own", { is_on: true });
  assert.equal(await call("catch_up/reporting", { id: tasks[0] }), "yours");
  const report = await timedReport("every task given to the reader");
  assert.ok(report.entries.every((entry) => entry.is_yours && entry.effect === "changed"));
  assert.deepEqual((await catchUp()).sort(), tasks.sort());
}

async function carryOverDeepestTasks() {
  const [name, oldName] = ["🗂", "🗃"].map((letter) => letter.repeat(200));
  const addFolder = (folder_id) => edit("items/add", { folder_id, kind: "folder", name });
  const levels = ["project"];
  while (levels.length <= 20) levels.push(await addFolder(levels.at(-1)));
  await assert.rejects(addFolder(levels[20]), /20 levels deep at most/);
  for (let batch = 0; batch < 50; batch++) {
    await Promise.all(Array.from({ length: 20 }, () =>
      edit("items/add", { folder_id: levels[20], kind: { task: "to_do" }, name })));
  }
  await catchUp();

  await edit("items/rename", { id: levels[19], name: { was: name, now: oldName } });
  const folder_id = await addFolder(levels[18]);
  await edit("items/move", { id: levels[20], from: levels[19], folder_id });
  for (const person of [reader, editor]) await callAs(person, "watching/choose", { folder_id, choice: "ignore" });
  const report = await timedReport("200 of the longest notes");
  const above = `${name} / `.repeat(18);
  assert.equal(report.total, 1002);
  assert.deepEqual(report.entries.at(-1).differences, [
    { folder: [`${above}${name} (now ${above}${oldName}) / ${name}`, `${above}${name} / ${name}`] },
  ]);
  const shown = report.entries.map((entry) => entry.id);
  assert.deepEqual(await call("catch_up/entries_for", { shown }), report.entries);
  await assert.rejects(call("catch_up/entries_for", { shown: [...shown, folder_id] }), /that many/);
  assert.equal((await catchUp()).length, 1002);
}

const server = spawn(PROGRAM, {
  env: { ...process.env, ADMIN_EMAIL: editor.email, ADMIN_PASSWORD: password, SMTP: "log" },
  stdio: ["ignore", "pipe", "pipe"],
  timeout: 120_000,
});

for (const output of [server.stdout, server.stderr]) {
  output.on("data", (text) => { if (!reader.cookie) printed += text; });
}

try {
  await waitForServer();
  await signIn();
  const ids = await addItems();
  assert.deepEqual((await catchUp()).sort(), ids.sort());

  await edit("items/add", { folder_id: "project", kind: "folder", name: "One more" });
  assert.equal((await timedReport("one change")).total, 1);

  const archive = { folder_id: await archiveEverything(), choice: "ignore" };
  await moveToAndFro(archive.folder_id);
  for (const person of [reader, editor]) await callAs(person, "watching/choose", archive);
  assert.equal((await timedReport("every folder's move marked")).total, 0);

  await takeEveryTask();
  await carryOverDeepestTasks();
} finally {
  server.kill();
}
