// Calls each export from C, as the club's program would.

#include "avanto.h"
#include "check.h"
#include <math.h>
#include <pthread.h>
#include <string.h>

static avanto_Point shoreline[] = {{-500, 0}, {500, 0}, {500, 800}, {-500, 800}};
static avanto_Point dock[] = {{-1, -2}, {1, -2}, {1, 8}, {-1, 8}};
static avanto_Point hole[] = {{-2, 8}, {2, 8}, {2, 11}, {-2, 11}};

static avanto_Site club_site(void) {
  return (avanto_Site){
      .shoreline = {shoreline, 4, 0},
      .dock = {dock, 4, 0},
      .hole = {hole, 4, 0},
      .pump = {.position = {0, 9}, .litres_per_second = 20},
      .first_cover = {.black_ice = 200000},
  };
}

static avanto_Lake new_lake(avanto_Site site) {
  avanto_LakeOrSiteProblem made = avanto_Lake_new(&site);
  CHECK(made.kind == avanto_LakeOrSiteProblem_ok);
  return made.ok;
}

static void pass(avanto_Lake *lake, int count, avanto_Hour hour) {
  for (int i = 0; i < count; i++) {
    CHECK(avanto_Lake_pass_hours(lake, (avanto_HourSlice){&hour, 1}).kind == avanto_NothingOrBadHour_ok);
  }
}

static bool starts_with(avanto_Str text, const char *prefix) {
  return text.size >= strlen(prefix) && memcmp(text.data, prefix, strlen(prefix)) == 0;
}

static void bad_site_is_refused(void) {
  avanto_Site site = club_site();
  site.pump.position.north = -5;
  avanto_LakeOrSiteProblem made = avanto_Lake_new(&site);
  CHECK(made.kind == avanto_LakeOrSiteProblem_failed);
  CHECK(made.failed == avanto_SiteProblem_pump_outside_lake);
  CHECK(starts_with(avanto_SiteProblem_message(made.failed), "the pump isn't in the lake"));

  made = avanto_Lake_new(&(avanto_Site){0});
  CHECK(made.kind == avanto_LakeOrSiteProblem_failed && made.failed == avanto_SiteProblem_bad_shoreline);
}

static void crossing_sides_are_refused(void) {
  avanto_Site site = club_site();
  site.hole.data = (avanto_Point[]){{-2, 8}, {2, 11}, {2, 8}, {-2, 11}};
  avanto_LakeOrSiteProblem made = avanto_Lake_new(&site);
  CHECK(made.kind == avanto_LakeOrSiteProblem_failed && made.failed == avanto_SiteProblem_hole_sides_cross);
  CHECK(starts_with(avanto_SiteProblem_message(made.failed), "the hole's sides cross"));
}

static void refusals_keep_their_numbers(void) {
  const avanto_SiteProblem problems[] = {
      avanto_SiteProblem_bad_shoreline,     avanto_SiteProblem_bad_dock,
      avanto_SiteProblem_bad_hole,          avanto_SiteProblem_hole_too_large,
      avanto_SiteProblem_hole_has_no_water, avanto_SiteProblem_pump_outside_lake,
      avanto_SiteProblem_bad_flow,          avanto_SiteProblem_bad_heading,
      avanto_SiteProblem_bad_cover,         avanto_SiteProblem_dock_sides_cross,
      avanto_SiteProblem_hole_sides_cross,
  };

  for (size_t i = 0; i < sizeof problems / sizeof *problems; i++) CHECK(problems[i] == i);
}

static void bad_weather_changes_nothing(void) {
  avanto_Lake lake = new_lake(club_site());
  avanto_Hour hours[] = {{.air_celsius = -20}, {.wind_metres_per_second = NAN}};
  avanto_NothingOrBadHour passed = avanto_Lake_pass_hours(&lake, (avanto_HourSlice){hours, 2});
  CHECK(passed.kind == avanto_NothingOrBadHour_failed);
  CHECK(passed.failed.hour == 1 && passed.failed.reading == avanto_Reading_wind);

  avanto_Profile profile = avanto_Lake_undisturbed_profile(&lake);
  CHECK(profile.total == 200000);
  avanto_drop_Profile(&profile);
  avanto_drop_Lake(&lake);
}

static void heavy_snow_floods_the_ice(void) {
  avanto_Lake lake = new_lake(club_site());
  pass(&lake, 20, (avanto_Hour){.precipitation_millimetres = 3});

  avanto_Spot spot = avanto_Lake_spot_at(&lake, &(avanto_Point){100, 100});
  CHECK(spot.kind == avanto_Spot_lake && spot.lake.layers.size == 3);
  const avanto_Layer *layers = spot.lake.layers.data;
  CHECK(layers[0].material == avanto_Material_black_ice);
  CHECK(layers[1].material == avanto_Material_slush);
  CHECK(layers[2].material == avanto_Material_snow);
  CHECK(layers[0].thickness + layers[1].thickness + layers[2].thickness == spot.lake.total);
  avanto_drop_Spot(&spot);
  avanto_drop_Lake(&lake);
}

static void thickest_ice_still_has_a_warning(void) {
  avanto_Site site = club_site();
  site.first_cover.black_ice = 5000000;
  avanto_Lake lake = new_lake(site);

  avanto_Profile profile = avanto_Lake_undisturbed_profile(&lake);
  CHECK(profile.hazard == avanto_Hazard_untested_ice);
  CHECK(starts_with(avanto_Hazard_warning(profile.hazard), "Danger: "));
  avanto_drop_Profile(&profile);
  avanto_drop_Lake(&lake);
}

static const avanto_Hour pumping = {
    .air_celsius = -5, .wind_metres_per_second = 2.5, .bottom_water_celsius = 3, .is_pump_on = true};

static void pump_thins_the_ice_near_it(void) {
  avanto_Lake lake = new_lake(club_site());
  pass(&lake, 72, pumping);

  avanto_Profile undisturbed = avanto_Lake_undisturbed_profile(&lake);
  avanto_ThinnedSquareList thinned = avanto_Lake_thinned_ice(&lake);
  CHECK(thinned.size > 1000);
  for (size_t i = 0; i < thinned.size; i++) {
    avanto_Point centre = avanto_Square_centre(&thinned.data[i].square);
    CHECK(hypot(centre.east, centre.north - 9) < 13);
    CHECK(0 < thinned.data[i].ice && thinned.data[i].ice < undisturbed.total);
  }

  avanto_drop_ThinnedSquareList(&thinned);
  avanto_drop_Profile(&undisturbed);
  avanto_drop_Lake(&lake);
}

static void pump_opens_a_round_hole(void) {
  avanto_Site site = club_site();
  site.pump.position = (avanto_Point){0.125, 50.125};
  avanto_Lake lake = new_lake(site);
  pass(&lake, 240, pumping);

  avanto_Opening opening = avanto_Lake_opening(&lake);
  CHECK(opening.kind == avanto_Opening_open && opening.open.outlines.size == 1);
  double radius = sqrt(opening.open.square_metres / M_PI);
  CHECK(radius > 3);

  avanto_PointList corners = opening.open.outlines.data[0].corners;
  for (size_t i = 0; i < corners.size; i++) {
    double distance = hypot(corners.data[i].east - 0.125, corners.data[i].north - 50.125);
    CHECK(fabs(distance - radius) < avanto_square_side);
  }

  avanto_drop_Opening(&opening);
  avanto_drop_Lake(&lake);
}

static void chopping_opens_the_hole(void) {
  avanto_Lake lake = new_lake(club_site());
  CHECK(avanto_Lake_chopping_work(&lake).kilograms == 2201);
  CHECK(avanto_Lake_chop(&lake).kilograms == 2201);
  CHECK(avanto_Lake_chopping_work(&lake).minutes == 0);

  avanto_Opening opening = avanto_Lake_opening(&lake);
  CHECK(opening.kind == avanto_Opening_open && opening.open.square_metres == 12);
  avanto_drop_Opening(&opening);
  avanto_drop_Lake(&lake);
}

// Mixes a lake's results into one number.
static uint64_t digest(const avanto_Lake *lake) {
  uint64_t mixed = avanto_Lake_chopping_work(lake).kilograms;

  avanto_ThinnedSquareList thinned = avanto_Lake_thinned_ice(lake);
  for (size_t i = 0; i < thinned.size; i++) mixed = mixed * 31 + thinned.data[i].ice;
  avanto_drop_ThinnedSquareList(&thinned);

  avanto_Opening opening = avanto_Lake_opening(lake);
  CHECK(opening.kind == avanto_Opening_open);
  mixed = mixed * 31 + (uint64_t)(opening.open.square_metres * 16);
  avanto_drop_Opening(&opening);
  return mixed;
}

static int compare_thinned(const void *a, const void *b) { return memcmp(a, b, sizeof(avanto_ThinnedSquare)); }

static avanto_ThinnedSquareList sorted_thinned_ice(const avanto_Lake *lake) {
  avanto_ThinnedSquareList thinned = avanto_Lake_thinned_ice(lake);
  qsort(thinned.data, thinned.size, sizeof *thinned.data, compare_thinned);
  return thinned;
}

static void pump_is_changed_or_refused(void) {
  avanto_Site site = club_site();
  avanto_Lake lake = new_lake(site);
  site.pump = (avanto_Pump){.position = {0, 7}, .litres_per_second = 10, .heading_degrees = {true, 0}};
  CHECK(avanto_Lake_change_pump(&lake, &site.pump).kind == avanto_NothingOrSiteProblem_ok);

  avanto_Pump ashore = {.position = {0, -5}};
  avanto_NothingOrSiteProblem changed = avanto_Lake_change_pump(&lake, &ashore);
  CHECK(changed.kind == avanto_NothingOrSiteProblem_failed && changed.failed == avanto_SiteProblem_pump_outside_lake);

  avanto_Lake other = new_lake(site);
  pass(&lake, 72, pumping);
  pass(&other, 72, pumping);
  CHECK(digest(&lake) == digest(&other));

  // The opening and the thinned ice stay when the pump is carried away, though their order may change.
  avanto_Pump far = {.position = {60, 40}, .litres_per_second = 20};
  CHECK(avanto_Lake_change_pump(&lake, &far).kind == avanto_NothingOrSiteProblem_ok);
  CHECK(avanto_Lake_chopping_work(&lake).kilograms == avanto_Lake_chopping_work(&other).kilograms);

  avanto_Opening opening = avanto_Lake_opening(&lake), old_opening = avanto_Lake_opening(&other);
  CHECK(opening.kind == avanto_Opening_open && opening.open.square_metres == old_opening.open.square_metres);
  avanto_drop_Opening(&opening);
  avanto_drop_Opening(&old_opening);

  avanto_ThinnedSquareList thinned = sorted_thinned_ice(&lake), old_thinned = sorted_thinned_ice(&other);
  CHECK(thinned.size == old_thinned.size);
  CHECK(memcmp(thinned.data, old_thinned.data, thinned.size * sizeof *thinned.data) == 0);
  avanto_drop_ThinnedSquareList(&thinned);
  avanto_drop_ThinnedSquareList(&old_thinned);
  avanto_drop_Lake(&other);
  avanto_drop_Lake(&lake);
}

static avanto_ForecastHour forecast_hour(int64_t price, avanto_PumpSetting pump) {
  return (avanto_ForecastHour){
      .air_celsius = -5, .wind_metres_per_second = 3, .bottom_water_celsius = 3, .price = price, .pump = pump};
}

static void plan_comes_true(void) {
  avanto_Lake lake = new_lake(club_site());
  avanto_Lake_chop(&lake);
  uint64_t before = digest(&lake);

  avanto_ForecastHour hours[24];
  for (int i = 0; i < 24; i++) hours[i] = forecast_hour(1000, avanto_PumpSetting_free);
  hours[0].pump = avanto_PumpSetting_on;
  hours[20].pump = hours[21].pump = avanto_PumpSetting_off;
  avanto_ForecastDay days[] = {{{hours, 24, 0}}, {{hours, 12, 0}}};
  avanto_PlanOrPlanProblem plan = avanto_Lake_plan(&lake, 750, 15, (avanto_ForecastDaySlice){days, 2});
  CHECK(plan.kind == avanto_PlanOrPlanProblem_ok && plan.ok.days.size == 2);
  CHECK(plan.ok.days.data[0].cents == 38 && plan.ok.days.data[0].work.minutes == 15);
  CHECK(digest(&lake) == before);

  for (size_t i = 0; i < plan.ok.days.size; i++) {
    const avanto_DayPlan *day = &plan.ok.days.data[i];
    avanto_HourSlice planned = {day->hours.data, day->hours.size};
    CHECK(avanto_Lake_pass_hours(&lake, planned).kind == avanto_NothingOrBadHour_ok);

    avanto_ThinnedSquareList thinned = avanto_Lake_thinned_ice(&lake);
    CHECK(thinned.size == day->thinned_ice.size);
    CHECK(memcmp(thinned.data, day->thinned_ice.data, thinned.size * sizeof *thinned.data) == 0);
    avanto_drop_ThinnedSquareList(&thinned);
    CHECK(avanto_Lake_chop(&lake).kilograms == day->work.kilograms);
  }

  avanto_drop_Plan(&plan.ok);
  avanto_drop_Lake(&lake);
}

static void bad_forecast_is_refused(void) {
  avanto_Lake lake = new_lake(club_site());
  avanto_ForecastHour hours[4];
  for (int i = 0; i < 4; i++) hours[i] = forecast_hour(i == 2 ? 50001 : 1000, avanto_PumpSetting_free);
  avanto_ForecastDay days[] = {{{hours, 2, 0}}, {{hours, 4, 0}}};

  hours[3].wind_metres_per_second = -1;
  avanto_PlanOrPlanProblem plan = avanto_Lake_plan(&lake, 750, 15, (avanto_ForecastDaySlice){days, 2});
  CHECK(plan.kind == avanto_PlanOrPlanProblem_failed && plan.failed.kind == avanto_PlanProblem_bad_price);
  CHECK(plan.failed.bad_price.day == 1 && plan.failed.bad_price.hour == 2);

  hours[2].wind_metres_per_second = -1;
  plan = avanto_Lake_plan(&lake, 750, 15, (avanto_ForecastDaySlice){days, 2});
  CHECK(plan.kind == avanto_PlanOrPlanProblem_failed && plan.failed.kind == avanto_PlanProblem_bad_reading);
  avanto_BadReading bad = plan.failed.bad_reading;
  CHECK(bad.day == 1 && bad.hour == 2 && bad.reading == avanto_Reading_wind);
  avanto_drop_Lake(&lake);
}

static int64_t planned_cents(const avanto_Lake *lake) {
  avanto_ForecastHour hours[6];
  for (int i = 0; i < 6; i++) hours[i] = forecast_hour(1000 << i, avanto_PumpSetting_free);
  avanto_ForecastDay day = {{hours, 6, 0}};
  avanto_PlanOrPlanProblem plan = avanto_Lake_plan(lake, 750, 5, (avanto_ForecastDaySlice){&day, 1});
  CHECK(plan.kind == avanto_PlanOrPlanProblem_ok && plan.ok.cents > 0);
  int64_t cents = plan.ok.cents;
  avanto_drop_Plan(&plan.ok);
  return cents;
}

static void *compare_with_own_lake(void *shared) {
  avanto_Lake own = new_lake(club_site());
  pass(&own, 72, pumping);
  uint64_t expected = digest(&own);
  for (int i = 0; i < 100; i++) CHECK(digest(shared) == expected);
  for (int i = 0; i < 10; i++) CHECK(planned_cents(shared) == planned_cents(&own) && digest(shared) == expected);
  avanto_drop_Lake(&own);
  return NULL;
}

static void threads_read_one_lake_and_change_their_own(void) {
  avanto_Lake shared = new_lake(club_site());
  pass(&shared, 72, pumping);

  pthread_t threads[4];
  for (int i = 0; i < 4; i++) CHECK(pthread_create(&threads[i], NULL, compare_with_own_lake, &shared) == 0);
  for (int i = 0; i < 4; i++) CHECK(pthread_join(threads[i], NULL) == 0);
  avanto_drop_Lake(&shared);
}

int main(void) {
  bad_site_is_refused();
  crossing_sides_are_refused();
  refusals_keep_their_numbers();
  bad_weather_changes_nothing();
  heavy_snow_floods_the_ice();
  thickest_ice_still_has_a_warning();
  pump_thins_the_ice_near_it();
  pump_opens_a_round_hole();
  chopping_opens_the_hole();
  pump_is_changed_or_refused();
  plan_comes_true();
  bad_forecast_is_refused();
  threads_read_one_lake_and_change_their_own();
}
