#!/usr/bin/env node
// Gives the built server 3,000 tasks, in folders five deep, and catches up on them a screen at a
// time. Each has to be shown exactly once. Then it archives them all, ignores the archive, and is
// given every task there. Last come the deepest folders, with the longest names and notes. It prints
// how long a report takes.
import assert from "node:assert/strict";
import { spawn } from "node:child_process";
import { setTimeout as sleep } from "node:timers/promises";

const { PROGRAM, URL: site } = process.env;
const admin = { email: "admin@example.com", password: "a-long-test-password" };
let cookie = "";

async function call(path, parameters = {}) {
  const reply = await fetch(new URL(`/_calls/${path}`, site), {
    method: "POST",
    headers: { "content-type": "application/json", cookie },
    body: JSON.stringify(parameters),
  });
  const body = await reply.text();
  assert.equal(reply.status, 200, `${path}: ${body}`);
  cookie ||= reply.headers.getSetCookie().map((line) => line.split(";")[0]).join("; ");
  return JSON.parse(body);
}

async function waitForServer() {
  for (let tries = 0; tries < 300; tries++) {
    if (await fetch(new URL("/healthz", site)).then((reply) => reply.ok, () => false)) return;
    await sleep(100);
  }
  assert.fail("the server didn't start");
}

async function addItems() {
  const ids = [];
  for (let branch = 0; branch < 30; branch++) {
    let folder_id = "project";
    for (let depth = 0; depth < 5; depth++) {
      folder_id = await call("items/add", { folder_id, kind: "folder", name: `Folder ${branch}` });
      const tasks = Array.from({ length: 20 }, (_, i) =>
        call("items/add", { folder_id, kind: { task: "to_do" }, name: `Task ${i}`.padEnd(200, "é") }));
      ids.push(folder_id, ...(await Promise.all(tasks)));
    }
  }
  return ids;
}

async function timedReport(label) {
  const start = performance.now();
  const report = await call("catch_up/report");
  console.log(`A report with ${label} took ${Math.round(performance.now() - start)} ms.`);
  return report;
}

async function catchUp() {
  const seen = [];
  let report = await timedReport("everything new");
  for (let screens = 0; report.total > 0 && screens < 100; screens++) {
    const shown = report.entries.map((entry) => entry.id);
    await call("catch_up/mark_seen", { revision: report.revision, shown });
    seen.push(...shown);
    report = await call("catch_up/report");
  }
  return seen;
}

async function archiveEverything() {
  const tops = (await call("outline/list")).filter((it) => it.item.folder_id === "project");
  const folder_id = await call("items/add", { folder_id: "project", kind: "folder", name: "Archive" });
  for (const { id } of tops) await call("items/move", { id, from: "project", folder_id });
  assert.equal((await catchUp()).length, tops.length + 1);
  return folder_id;
}

async function takeEveryTask() {
  const [me] = await call("people/list");
  const tasks = (await call("outline/list")).filter((it) => it.item.kind !== "folder").map((it) => it.id);
  for (let start = 0; start < tasks.length; start += 20) {
    await Promise.all(tasks.slice(start, start + 20).map((id) =>
      call("items/assign", { id, from: null, to: me.id })));
  }
  await call("watching/set_reports_own", { is_on: false });
  assert.equal((await call("catch_up/report")).total, 0);
  await call("watching/set_reports_own", { is_on: true });
  assert.equal(await call("catch_up/reporting", { id: tasks[0] }), "yours");
  const report = await timedReport("every task given to the reader");
  assert.ok(report.entries.every((entry) => entry.is_yours && entry.effect === "changed"));
  assert.deepEqual((await catchUp()).sort(), tasks.sort());
}

async function carryOverDeepestTasks() {
  const [name, oldName] = ["🗂", "🗃"].map((letter) => letter.repeat(200));
  const addFolder = (folder_id) => call("items/add", { folder_id, kind: "folder", name });
  const levels = ["project"];
  while (levels.length <= 20) levels.push(await addFolder(levels.at(-1)));
  await assert.rejects(addFolder(levels[20]), /20 levels deep at most/);
  for (let batch = 0; batch < 50; batch++) {
    await Promise.all(Array.from({ length: 20 }, () =>
      call("items/add", { folder_id: levels[20], kind: { task: "to_do" }, name })));
  }
  await catchUp();

  await call("items/rename", { id: levels[19], name: { was: name, now: oldName } });
  const folder_id = await addFolder(levels[18]);
  await call("items/move", { id: levels[20], from: levels[19], folder_id });
  await call("watching/choose", { folder_id, choice: "ignore" });
  const report = await timedReport("200 of the longest notes");
  const above = `${name} / `.repeat(18);
  assert.equal(report.total, 1002);
  assert.deepEqual(report.entries.at(-1).differences, [
    { folder: [`${above}${name} (now ${above}${oldName}) / ${name}`, `${above}${name} / ${name}`] },
  ]);
  assert.equal((await catchUp()).length, 1002);
}

const server = spawn(PROGRAM, {
  env: { ...process.env, ADMIN_EMAIL: admin.email, ADMIN_PASSWORD: admin.password },
  stdio: "ignore",
  timeout: 120_000,
});

try {
  await waitForServer();
  await call("account/sign_in", admin);
  const ids = await addItems();
  assert.deepEqual((await catchUp()).sort(), ids.sort());

  await call("items/add", { folder_id: "project", kind: "folder", name: "One more" });
  assert.equal((await timedReport("one change")).total, 1);

  await call("watching/choose", { folder_id: await archiveEverything(), choice: "ignore" });
  assert.equal((await timedReport("every folder's move marked")).total, 0);

  await takeEveryTask();
  await carryOverDeepestTasks();
} finally {
  server.kill();
}
