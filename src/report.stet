// Puts the plans into words: what stays and for whom, what can leave, and what needs a look.
import printf
import ./models { Image, Router }
import ./plans { Outlook, Plan, Role }
import ./restore/chooser { Return }

table describe(role: Role) -> Str {
  :installed       => "installed on"
  :step            => "stepping stone for"
  :target          => "target of"
  :unknown_version => "protected by the unknown version of"
  :missing_route   => "protected by the missing route of"
}

// `others` has the files that aren't images. In a restore, the plans are for the mirror as it will
// be once `all_returns` have been carried out.
pub fn preview(
  all_plans: Map<Text, Plan>,
  others: [Text],
  all_returns: Map<Text, Return> = Map(),
) -> Text {
  var lines = List<Text>(), warnings = List<Text>(), kept = List<Image>(), leaving = List<Image>()
  for name, plan in all_plans {
    chosen = all_returns.get(name)
    if not plan.model.images.is_empty() {
      lines += [name] + image_lines(plan, chosen) + route_lines(plan) + [""]
    }

    warnings += warnings_about(plan, chosen).map(warning => "  {name}: {warning}")
    kept += plan.kept.values()
    leaving += plan.leaving()
  }

  lines += section("Not images, so left alone", others.map(file => "  {file}"))
  lines += section("Warnings", warnings)
  lines.push("Staying: {total(kept)}. Leaving: {total(leaving)}.")

  // Names come from other people's files, and mustn't be able to steer the terminal.
  lines.map(line => "{printf.replace_control_chars(line)}\n").join("")
}

// The report of a restore, which brings back the images in `returning`.
pub fn restore_preview(
  all_plans: Map<Text, Plan>,
  others: [Text],
  all_returns: Map<Text, Return>,
  returning: [Image],
) -> Text {
  claim any preview(shown, _, _) returned text {
    identical(shown, all_plans) and result.starts_with(text)
  }

  preview(all_plans, others, all_returns)
    + "Coming back: {total(returning)}. Nothing leaves in this run.\n"
}

pub fn total(images: [Image]) -> Text {
  "{images.size.with_noun("image", "images")}, {size_text(images.sum(image => image.bytes))}"
}

fn size_text(bytes: Int) -> Text { printf.format_size(bytes, :decimal) }

fn section(title: Str, lines: [Text]) -> List<Text> {
  if lines.is_empty() { [] } else { ["{title}"] + lines + [""] }
}

fn image_lines(plan: Plan, chosen: read Return?) -> List<Text> {
  var lines = List<Text>()
  for version, image in plan.model.images {
    is_fetched = chosen?.fetched.has(version) == true
    verdict = if is_fetched { "fetch" } else if plan.kept.has(version) { "keep " } else { "leave" }
    lines.push("  {verdict}  {image.file} ({size_text(image.bytes)})")

    for link in image.links {
      reason = if link == image.file { "a link, and links never move" } else { "linked as {link}" }
      lines.push("           {reason}")
    }

    var names = Map<Role, List<Text>>()
    for i, router in plan.model.routers {
      role = plans.role(router, plan.outlooks[i], version) else continue
      names.get_or_insert(role, []).push(router.name)
    }

    for role in Role.all {
      if names.get(role) is some(routers) {
        lines.push("           {describe(role)} {routers.join(", ")}")
      }
    }
  }

  lines
}

fn route_lines(plan: Plan) -> List<Text> {
  var names = Map<Text, List<Text>>()
  for i, router in plan.model.routers {
    if plan.outlooks[i] is :routed(route) and route.size > 1 {
      names.get_or_insert(route.join(" > "), []).push(router.name)
    }
  }

  names.map((route, routers) => "  route  {route} for {routers.join(", ")}")
}

fn warnings_about(plan: Plan, chosen: read Return?) -> List<Text> {
  // This is often a misspelled model, whose real images would leave. It's all that needs saying.
  if plan.model.images.is_empty() and not plan.model.routers.is_empty() {
    names = plan.model.routers.map(router => router.name).join(", ")
    return ["the mirror has no images of this model, for {names}"]
  }

  var warnings = List<Text>()
  for i, router in plan.model.routers {
    warnings += router_warnings(plan, router, plan.outlooks[i])
  }

  if not plan.is_smallest or chosen?.is_smallest == false {
    warnings.push("there were too many routes to try them all, so a smaller set of images may do")
  }

  warnings
}

fn router_warnings(plan: Plan, router: Router, outlook: Outlook) -> List<Text> {
  version = router.installed else return ["{router.name} has an unknown version"]
  if outlook is :unknown_version {
    return ["{router.name} runs {version}, which is in neither the mirror nor the upgrade table"]
  }

  var warnings = List<Text>()
  if outlook is :stranded {
    warnings.push("{router.name} already can't get from {version} to {router.target}")
  }

  if not plan.model.images.has(version) {
    warnings.push("{router.name} runs {version}, and the mirror has no image to recover it with")
  }

  warnings
}
