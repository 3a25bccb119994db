#!/usr/bin/env node
// Shares a plain when the browser refuses the clipboard. In a page test, it never does.
import assert from "node:assert/strict";
import { exact_map, main_button, with_phone } from "./support/phone.mjs";

await with_phone("/?plain=42&level=guide", async (phone) => {
  await phone.refuse("clipboard-write");
  await phone.tap(await phone.point_in("[aria-label=Scout]"));
  await phone.tap(await phone.point_in(main_button));
  await phone.wait_for(".tray");
  for (const place of exact_map) await phone.tap(await phone.point_on_map(place));
  await phone.tap(await phone.point_in(main_button));
  await phone.wait_for(".marks");
  assert.equal(await phone.text(".marks"), "100");

  await phone.tap(await phone.point_in(".masthead button"));
  await phone.wait_for(".toast");
  const link = `${await phone.evaluate("location.origin")}/?plain=42&level=scout`;
  const close_button = await phone.text(".toast button");
  assert.equal(await phone.text(".toast"), `Send a friend this link: ${link}${close_button}`);
});
