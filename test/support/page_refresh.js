// Follows a dispatcher's plan pages through sign-in, rebuilds, outages, sign-out, sending and a
// change of password.
const assert = require("node:assert/strict");
const { spawn } = require("node:child_process");
const { once } = require("node:events");
const { setTimeout: sleep } = require("node:timers/promises");
const { Browser } = require("./browser.js");
const { Tab } = require("./tab.js");

const origin = process.env.URL;
const date = "2999-01-04";
const account = { name: "ann", password: "a long password" };
const tab = new Tab(new Browser(), origin, `/days/${date}`);
let server, cookie, building;

async function startServer() {
  server = spawn(process.env.PROGRAM, { stdio: ["ignore", "pipe", "ignore"] });
  await once(server.stdout, "data");
}

async function killServer() {
  server.kill("SIGKILL");
  await once(server, "exit");
}

// Calls the API as another of the company's dispatchers.
async function call(method, path, body) {
  const headers = { "content-type": "application/json", cookie: cookie ?? "" };
  const reply = await fetch(origin + path, { method, headers, body: JSON.stringify(body) });
  assert.ok(reply.ok, `${method} ${path} got ${reply.status}`);
  cookie = reply.headers.get("set-cookie")?.split(";")[0] ?? cookie;
  return reply.status === 204 ? null : reply.json();
}

async function until(what, holds) {
  for (let tries = 0; !(await holds()); tries += 1) {
    assert.ok(tries < 3000, `it never became true that ${what}`);
    await sleep(10);
  }
}

// Books a job, waits until the server has its plan, and returns its id.
async function book(label, day = date) {
  const window = { from: "08:00", to: "16:00" };
  const job = { label, date: day, building, floor: 1, window, duration_minutes: 30 };
  const { id } = await call("POST", "/jobs", job);
  const isReady = async () => (await call("GET", `/days/${day}/plan`)).status === "ready";
  await until("the plan is rebuilt", isReady);
  return id;
}

const isQuiet = () => tab.pendingReads === 0;
const warns = (it = tab) => it.problem.includes("may be out of date");
const shows = (it, label) => it.plan.includes(`<td>${label}</td>`) && it.plan.includes("Up to date");

function untilShown(label, it = tab) {
  const isShown = () => shows(it, label) && it.problem === "" && it.pendingReads === 0;
  return until(`the page shows ${label}`, isShown);
}

async function openTab(browser, day) {
  const opened = Object.assign(new Tab(browser, origin, `/days/${day}`), { cookie });
  await opened.load();
  return opened;
}

async function signsIn() {
  await tab.load();
  assert.equal(tab.streams.size, 0);
  tab.submit({ ...account, password: "the wrong password" });
  await until("the refusal is shown", () => tab.problem !== "");
  assert.equal(tab.problem, "those details don't match an account");
  tab.submit(account);
  await until("the plan's page is shown", () => tab.plan.includes("No jobs are booked"));
}

async function refreshesAfterEachRebuild() {
  const loads = tab.loads;
  for (const label of ["Hall", "Office"]) {
    await book(label);
    await untilShown(label);
  }

  assert.equal(tab.loads, loads);
}

async function slowReplyDoesNotHideNewerPlan() {
  let release;
  const usual = tab.onReply;
  tab.onReply = (reply) => {
    tab.onReply = usual;
    return new Promise((resolve) => (release = () => resolve(reply)));
  };

  await book("Kitchen");
  await until("a reply is held", () => release);
  await book("Attic");
  await sleep(200); // Its events reach the page in this time.
  release();
  await untilShown("Attic");
}

async function retriesFailedRead() {
  const usual = tab.onReply;
  tab.onReply = async () => new Response("busy", { status: 503 });
  await book("Cellar");
  await until("the page warns", () => warns() && isQuiet());
  await sleep(200); // so that no event is left to do the retry's job
  assert.ok(tab.plan.includes("Attic") && !tab.plan.includes("Cellar"));

  tab.onReply = usual;
  tab.fireTimers();
  await untilShown("Cellar");
}

async function recoversFromOutage() {
  await killServer();
  await until("the page warns", warns);
  for (let round = 0; round < 5; round += 1) {
    tab.fireTimers();
    await until("the tries have failed", () => isQuiet() && tab.streams.size === 0);
    assert.ok(warns() && tab.plan.includes("Cellar"));
    assert.ok(tab.timers.size <= 1, "retries don't pile up");
  }

  await startServer();
  await book("Porch");
  tab.fireTimers();
  await untilShown("Porch");

  await book("Stairs");
  await untilShown("Stairs");
  assert.equal(tab.streams.size, 1);
}

async function showsSignInOnceSessionEnds() {
  await tab.request("/logout", { method: "POST" });
  await book("Lobby");
  await until("the plan is gone", () => {
    tab.fireTimers();
    return tab.plan === "";
  });
}

async function signsOut() {
  tab.submit(account);
  await untilShown("Lobby");
  tab.submit();
  await until("the plan is gone", () => tab.plan === "");
  assert.equal((await tab.request(`/days/${date}/plan`)).status, 401);
}

async function refreshesWithAWeekOfTabsOpen() {
  const browser = new Browser();
  const tabs = [];
  for (let day = 1; day <= 7; day += 1) {
    tabs.at(-1)?.setHidden(true);
    tabs.push(await openTab(browser, `2999-02-0${day}`));
  }

  await book("Sunday", "2999-02-07");
  await untilShown("Sunday", tabs[6]);

  await book("Monday", "2999-02-01");
  tabs[6].setHidden(true);
  tabs[0].setHidden(false);
  await untilShown("Monday", tabs[0]);
}

async function noticesDeadStream() {
  const browser = new Browser();
  const watching = await openTab(browser, date);
  await untilShown("Lobby", watching);
  browser.killConnections();
  await book("Garage");
  await browser.pass(120);
  assert.ok(shows(watching, "Garage"), "the page catches up after its stream has died");
}

// Whatever happens to the tabs and their connections, a page that's in view shows its day's last
// booking within two minutes, or else warns. Once the trouble is over, it shows it.
async function isNeverSilentlyBehind() {
  let seed = 1;
  const below = (count) => (seed = (seed * 48271) % 2147483647) % count;
  for (let run = 0; run < 20; run += 1) {
    const browser = new Browser();
    const days = [1, 2].map((month) => `${3000 + run}-0${month}-01`);
    const tabs = [];
    for (let count = 1 + below(8); count > 0; count -= 1) {
      tabs.push(await openTab(browser, days[count % 2]));
    }

    const lastBooked = new Map();
    const bookOn = async (day) => {
      lastBooked.set(`/days/${day}`, `Room ${seed}`);
      await book(`Room ${seed}`, day);
    };

    const isLatest = (it) => !lastBooked.has(it.path) || shows(it, lastBooked.get(it.path));
    const inView = () => tabs.filter((it) => !it.document.hidden);
    const steps = [
      () => bookOn(days[below(2)]),
      () => tabs[below(tabs.length)].setHidden(below(2) === 0),
      () => browser.killConnections(),
      () => (browser.isStalled = below(2) === 0),
      () => browser.pass(below(70)),
    ];

    for (let round = 0; round < 4; round += 1) {
      for (let count = below(8); count > 0; count -= 1) await steps[below(steps.length)]();
      await browser.pass(120);
      const isHonest = inView().every((it) => isLatest(it) || warns(it));
      assert.ok(isHonest, `run ${run}: a page is behind, and doesn't say so`);
    }

    browser.isStalled = false;
    for (const it of inView().slice(5)) it.setHidden(true);
    await browser.pass(120);
    const hasRecovered = inView().every((it) => isLatest(it) && !warns(it));
    assert.ok(hasRecovered, `run ${run}: a page hasn't recovered`);
    for (const it of tabs) it.close();
  }
}

const isSent = async (day) => (await call("GET", `/days/${day}/plan`)).sent;

function untilAllSay(tabs, text) {
  const says = (it) => it.plan.includes(text) && it.pendingReads === 0;
  return until(`each page says "${text}"`, () => tabs.every(says));
}

async function twoDispatchersSeeDaySentAndWithdrawn() {
  const day = "2999-03-01";
  const porch = await book("Porch", day);
  await book("Hall", day);
  const tabs = [await openTab(new Browser(), day), await openTab(new Browser(), day)];
  await untilAllSay(tabs, "This day is not sent.");

  tabs[0].press("Send this plan");
  await untilAllSay(tabs, "This day is sent.");
  await call("DELETE", `/jobs/${porch}`);
  await untilAllSay(tabs, "Porch: taken from Day at 08:00");

  tabs[1].agrees = false;
  tabs[1].press("Withdraw");
  assert.equal(tabs[1].questions.length, 1);
  await tabs[1].browser.pass(0);
  assert.ok(await isSent(day));

  tabs[1].agrees = true;
  tabs[1].press("Withdraw");
  await untilAllSay(tabs, "This day is not sent.");
  assert.ok(tabs.every((it) => it.refusal === "" && !it.plan.includes("Porch")));
  for (const it of tabs) it.close();
}

async function sendsOnlyThePlanInView() {
  const day = "2999-03-02";
  await book("Hall", day);
  const behind = await openTab(new Browser(), day);
  await behind.browser.pass(0);
  behind.browser.killConnections();
  await book("Attic", day);

  // The refusal outlasts the refreshes that follow it.
  behind.press("Send this plan");
  await untilShown("Attic", behind);
  await behind.browser.pass(120);
  const refused = "Your request to send was refused. The plan has changed. Look at the new one first.";
  assert.equal(behind.refusal, refused);
  assert.ok(!(await isSent(day)));

  // This time it's sent, but the reply is lost.
  behind.browser.isStalled = true;
  behind.press("Send this plan");
  await until("the server has sent the day", () => isSent(day));
  behind.browser.isStalled = false;
  await behind.browser.pass(120);
  await until("the page says so", () => behind.refusal.includes("may have carried it out"));
  await untilAllSay([behind], "This day is sent.");
  behind.close();
}

// Signs in as a dispatcher with a browser of their own.
async function signInAt(path) {
  const opened = new Tab(new Browser(), origin, path);
  await opened.load();
  opened.submit(account);
  await until("the dispatcher is signed in", () => opened.loads === 2);
  return opened;
}

async function signInStatus(password) {
  const body = new URLSearchParams({ ...account, password });
  return (await fetch(`${origin}/login`, { method: "POST", body })).status;
}

async function shutsOutPageOfEndedSession() {
  const leaver = await signInAt(`/days/${date}`);
  await untilShown("Garage", leaver);
  leaver.onReply = async (reply) => {
    if ((await reply.clone().text()).includes("Vault")) leaver.hasSeenVault = true;
    return reply;
  };

  const old_password = account.password;
  account.password = "another long password";
  await call("PUT", "/me/password", { old_password, new_password: account.password });
  await book("Vault");
  await leaver.browser.pass(120);
  await until("the sign-in form is shown", () => leaver.form.action === "/login");
  assert.ok(!leaver.hasSeenVault && leaver.plan === "");
}

function submitPasswords(it, new_password, others = {}) {
  const old_password = account.password;
  it.submit({ old_password, new_password, new_password_again: new_password, ...others });
}

async function changesPasswordOnForm() {
  const dispatcher = await signInAt(`/days/${date}`);

  // A Tab doesn't drop a page's requests when it leaves, so let the plan's first read finish.
  await dispatcher.browser.pass(0);
  await dispatcher.follow("Change password");
  const password = "p&ss wörd + 100%";

  submitPasswords(dispatcher, password, { new_password_again: "a slip of the hand" });
  assert.equal(dispatcher.problem, "The two new passwords differ, so nothing was changed.");
  assert.equal(dispatcher.pendingReads, 0);

  submitPasswords(dispatcher, password, { old_password: "the wrong password" });
  await until("the refusal is shown", () => dispatcher.problem !== "");
  assert.equal(dispatcher.problem, "The password wasn't changed: the password is wrong.");
  assert.equal(dispatcher.progress, "");
  assert.equal(await signInStatus(account.password), 200);

  // A double click sends it once.
  submitPasswords(dispatcher, password);
  submitPasswords(dispatcher, password);
  assert.equal(dispatcher.pendingReads, 1);
  await until("the change is confirmed", () => dispatcher.progress.includes("has been changed"));
  assert.equal(dispatcher.problem, "");
  assert.deepEqual([...dispatcher.form.fields.values()], ["", "", ""]);
  assert.equal((await dispatcher.request("/crews")).status, 200);
  assert.equal(await signInStatus(account.password), 401);
  account.password = password;
}

// The change is made each time, so the page mustn't say that it wasn't.
async function admitsWhenChangeIsUnconfirmed() {
  const troubles = [
    (it) => (it.browser.isStalled = true),
    (it) => (it.onReply = async () => Response.json({ message: "bad gateway" }, { status: 502 })),
  ];

  for (const [i, causeTrouble] of troubles.entries()) {
    const dispatcher = await signInAt("/me/password");
    const before = dispatcher.cookie;
    causeTrouble(dispatcher);
    submitPasswords(dispatcher, `unconfirmed password ${i}`);
    await until("the server has made the change", () => dispatcher.cookie !== before);
    account.password = `unconfirmed password ${i}`;
    await dispatcher.browser.pass(120);
    await until("the page says so", () => dispatcher.problem.includes("may have made it"));
    assert.equal(dispatcher.progress, "");
  }
}

async function main() {
  await startServer();
  await call("POST", "/join", account);
  const location = { latitude: 51.5, longitude: 0 };
  building = (await call("POST", "/buildings", { name: "Mill", location })).id;
  const shift = { from: "08:00", to: "16:00" };
  await call("POST", "/crews", { name: "Day", depot: location, shift });

  for (const step of [
    signsIn,
    refreshesAfterEachRebuild,
    slowReplyDoesNotHideNewerPlan,
    retriesFailedRead,
    recoversFromOutage,
    showsSignInOnceSessionEnds,
    signsOut,
    refreshesWithAWeekOfTabsOpen,
    noticesDeadStream,
    isNeverSilentlyBehind,
    twoDispatchersSeeDaySentAndWithdrawn,
    sendsOnlyThePlanInView,
    shutsOutPageOfEndedSession,
    changesPasswordOnForm,
    admitsWhenChangeIsUnconfirmed,
  ]) {
    console.log(step.name);
    await step();
  }
}

process.on("exit", () => server?.kill("SIGKILL"));
main().then(() => process.exit(0));
