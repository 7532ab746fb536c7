#!/usr/bin/env node
// Runs the built server on real cores and a real disk. Many callers race for one material until
// only the held amount is left, which makes a log of several years' length. Half of that comes out of
// a booking. It then has to survive a kill, and be read and searched whole. Last come the largest
// delivery, which is sent back, a long run of changes to the plan, many of the largest bookings, the
// largest withdrawal, which callers race to correct over and over, and a race to add the most bottles.
import assert from "node:assert/strict";
import { spawn } from "node:child_process";
import { once } from "node:events";
import { mkdtempSync, rmSync } from "node:fs";
import { tmpdir } from "node:os";
import { join } from "node:path";
import { setTimeout as sleep } from "node:timers/promises";

const { PROGRAM, URL } = process.env;
const [bottles, bottleSize, held, callers] = [50, 403, 150, 50];
const withdrawals = bottles * bottleSize - held;
const amendments = 1_000;
const bookings = 500;
const corrections = 1_000;
const deliveries = 20;
const admin = { email: "admin@example.com", password: "a-long-test-password" };
const data = mkdtempSync(join(tmpdir(), "busy-lab-"));
let server;
let cookie = "";

async function start() {
  const env = { ...process.env, DATA: data, ADMIN_EMAIL: admin.email, ADMIN_PASSWORD: admin.password };
  server = spawn(PROGRAM, { env, stdio: "ignore", timeout: 300_000 });
  for (let tries = 0; tries < 600; tries++) {
    if (await fetch(`${URL}/healthz`).then((reply) => reply.ok, () => false)) return;
    await sleep(100);
  }
  assert.fail("the server didn't start");
}

async function kill() {
  if (server.kill("SIGKILL")) await once(server, "exit");
}

function post(name, body) {
  const headers = { "content-type": "application/json", origin: URL, cookie };
  return fetch(`${URL}/_calls/${name}`, { method: "POST", headers, body: JSON.stringify(body) });
}

async function call(name, body) {
  const began = Date.now();
  const reply = await post(name, body);
  const text = await reply.text();
  assert.equal(reply.status, 200, text);
  console.log(`${name} took ${Date.now() - began} ms`);
  return JSON.parse(text);
}

// Takes a milligram at a time until it's refused, and returns how many it got.
async function drain(bottle) {
  for (let taken = 0; ; taken++) {
    const reply = await post("withdrawals/record", { bottle, amount: 1, experiment: `run ${taken}` });
    const text = await reply.text();
    if (reply.status === 400) return taken;
    assert.equal(reply.status, 200, text);
  }
}

try {
  await start();
  const signedIn = await post("account/sign_in", admin);
  cookie = signedIn.headers.getSetCookie().map((line) => line.split(";")[0]).join("; ");
  const id = await call("materials/add", {
    plan: { name: "TPBi", purpose: "", experiment_size: 1, held, comparison_days: 5, delivery_days: 21 },
    lot: { number: "A1", supplier: "" },
    bottles: { count: bottles, size: bottleSize, place: "" },
  });

  const batch_id = (await call("shelf/material", { id })).in_use.id;
  await call("bookings/book", { batch_id, amount: withdrawals / 2, days: 1, purpose: "" });
  const taken = await Promise.all(Array.from({ length: callers }, (_, i) => drain(1 + (i % bottles))));
  assert.equal(taken.reduce((a, b) => a + b), withdrawals);

  await kill();
  await start();
  assert.equal((await call("shelf/material", { id })).in_use.left, held);
  assert.deepEqual((await call("booking_lists/own", {})).map((it) => it.left), [0]);
  assert.equal((await call("log/page", { query: {} })).total, withdrawals + bottles);
  assert.equal((await call("log/page", { query: { search: "run" } })).total, withdrawals);
  const sheet = await fetch(`${URL}/log.csv`, { headers: { cookie } }).then((reply) => reply.text());
  assert.equal(sheet.trim().split("\r\n").length, 1 + withdrawals + bottles);

  const lot = { number: "9".repeat(80), supplier: "" };
  await call("deliveries/receive", { material_id: id, lot, bottles: { count: 50, size: 10_000_000, place: "" } });
  const [waiting] = (await call("shelf/material", { id })).others;
  await call("deliveries/send_back", { seen: { id: waiting.id, lot } });
  assert.equal((await call("shelf/material", { id })).others[0].left, 0);
  assert.equal((await call("log/page", { query: { filter: "kind:sent_back" } })).total, 50);

  let { plan } = await call("shelf/material", { id });
  for (let change = 1; change <= amendments; change++) {
    const now = { ...plan, name: `${change}`.padStart(80, "x") };
    const reply = await post("materials/change_plan", { id, change: { was: plan, now } });
    assert.equal(reply.status, 200, await reply.text());
    plan = now;
  }
  const history = await call("amendments/history", { material_id: id });
  assert.equal(history.length, amendments);

  const largest = { count: 2, size: 10_000_000, place: "" };
  for (let material = 1; material < bookings; material++) {
    const reply = await post("materials/add", { plan: { ...plan, name: `M${material}` }, lot, bottles: largest });
    assert.equal(reply.status, 200, await reply.text());
  }
  for (const { in_use } of (await call("shelf/list", {})).filter((it) => it.free > 0)) {
    const reply = await post("bookings/book", { batch_id: in_use.id, amount: 10_000_000, days: 90, purpose: "🧪".repeat(80) });
    assert.equal(reply.status, 200, await reply.text());
  }
  const own = await call("booking_lists/own", {});
  assert.equal(own.length, bookings);
  assert.ok(own.slice(1).every((it) => it.covered === 10_000_000));

  const { material_id } = own.at(-1);
  const [{ number }] = (await call("shelf/material", { id: material_id })).in_use.bottles;
  await call("withdrawals/record", { bottle: number, amount: 10_000_000, experiment: "" });
  const [line] = (await call("log/page", { material_id, query: {} })).rows;
  for (let times_corrected = 0; times_corrected < corrections; times_corrected++) {
    const body = { id: line.id, times_corrected, amount: times_corrected % 2 ? 10_000_000 : 0.01 };
    const replies = await Promise.all([1, 2, 3].map(() => post("withdrawals/correct", body)));
    await Promise.all(replies.map((reply) => reply.text()));
    assert.deepEqual(replies.map((reply) => reply.status).sort(), [200, 400, 400]);
  }
  await call("withdrawals/correct", { id: line.id, times_corrected: corrections, amount: 20 });

  await kill();
  await start();
  const corrected = await call("shelf/material", { id: material_id });
  assert.deepEqual([corrected.in_use.bottles[0].left, corrected.booked, corrected.pace.used], [9_999_980, 9_999_980, 20]);
  assert.equal((await call("log/page", { query: { filter: "kind:correction" } })).total, corrections + 1);

  const most = { count: 50, size: 10_000_000, place: "" };
  for (let round = 1; round <= deliveries; round++) {
    const body = { batch_id, bottles_seen: bottles + most.count * (round - 1), bottles: most };
    const replies = await Promise.all([1, 2, 3].map(() => post("deliveries/add_bottles", body)));
    const texts = await Promise.all(replies.map((reply) => reply.text()));
    assert.deepEqual(replies.map((reply) => reply.status).sort(), [200, 400, 400]);
    assert.equal(texts.filter((text) => text.includes("has gained 50 bottles")).length, 2);
  }
  const restocked = await call("shelf/material", { id });
  assert.equal(restocked.in_use.left, held + deliveries * most.count * most.size);
  assert.deepEqual(restocked.pace, { used: withdrawals, days: 7, left_out: 0 });
} finally {
  await kill();
  rmSync(data, { recursive: true });
}
