// Runs the largest inputs that the library allows, and a whole winter at an ordinary site.

#include "avanto.h"
#include "check.h"
#include <math.h>

enum { SHORE_CORNERS = 2000 };

static void pass_hours(avanto_Lake *lake, const avanto_Hour *hours, size_t count) {
  CHECK(avanto_Lake_pass_hours(lake, (avanto_HourSlice){hours, count}).kind == avanto_NothingOrBadHour_ok);
}

static avanto_Site site_at(avanto_Point centre, double hole_span, double litres_per_second) {
  static avanto_Point shoreline[SHORE_CORNERS], dock[3], hole[4];
  for (int i = 0; i < SHORE_CORNERS; i++) {
    double angle = 2 * M_PI * i / SHORE_CORNERS, radius = 900 + 50 * sin(40 * angle);
    shoreline[i] = (avanto_Point){centre.east + radius * cos(angle), centre.north + radius * sin(angle)};
  }

  for (int i = 0; i < 3; i++) dock[i] = (avanto_Point){centre.east - 1 - i, centre.north - 1 - i % 2};
  for (int i = 0; i < 4; i++) {
    hole[i] = (avanto_Point){centre.east + hole_span * (i == 1 || i == 2), centre.north + hole_span * (i >= 2)};
  }

  return (avanto_Site){
      .shoreline = {shoreline, SHORE_CORNERS, 0},
      .dock = {dock, 3, 0},
      .hole = {hole, 4, 0},
      .pump = {.position = centre, .litres_per_second = litres_per_second, .heading_degrees = {true, 225}},
  };
}

static void largest_site_in_the_wildest_weather(void) {
  double corner = avanto_max_coordinate - 1000;
  avanto_Site site = site_at((avanto_Point){corner, -corner}, avanto_max_hole_span, 500);
  site.first_cover = (avanto_Cover){5000000, 5000000, 5000000};
  avanto_LakeOrSiteProblem made = avanto_Lake_new(&site);
  CHECK(made.kind == avanto_LakeOrSiteProblem_ok);
  CHECK(avanto_Lake_chop(&made.ok).square_metres == 100 * 100);

  avanto_Hour hottest = {50, 60, 1400, 200, 30, true}, coldest = {-60, 60, 0, 200, 30, true};
  for (int i = 0; i < 24; i++) pass_hours(&made.ok, i < 4 ? &hottest : &coldest, 1);

  avanto_Opening opening = avanto_Lake_opening(&made.ok);
  avanto_ThinnedSquareList thinned = avanto_Lake_thinned_ice(&made.ok);
  CHECK(opening.kind == avanto_Opening_open && thinned.size > 300000);
  avanto_drop_Opening(&opening);
  avanto_drop_ThinnedSquareList(&thinned);
  avanto_drop_Lake(&made.ok);
}

// Plans days of free hours for the largest pump at the highest price, and then follows the plan.
static void plan_and_follow(avanto_Site site, size_t day_count, size_t hour_count) {
  site.first_cover.black_ice = 100000;
  avanto_LakeOrSiteProblem made = avanto_Lake_new(&site);
  CHECK(made.kind == avanto_LakeOrSiteProblem_ok);

  avanto_ForecastHour hours[48];
  avanto_ForecastDay days[14];
  for (int i = 0; i < 48; i++) hours[i] = (avanto_ForecastHour){-5, 3, 0, 0, 3, 50000, avanto_PumpSetting_free};
  for (int i = 0; i < 14; i++) days[i] = (avanto_ForecastDay){{hours, hour_count, 0}};
  avanto_PlanOrPlanProblem plan =
      avanto_Lake_plan(&made.ok, avanto_max_pump_watts, 0, (avanto_ForecastDaySlice){days, day_count});
  CHECK(plan.kind == avanto_PlanOrPlanProblem_ok && plan.ok.days.size == day_count);
  CHECK(plan.ok.pumped_hours > 0 && plan.ok.cents == plan.ok.pumped_hours * 100 * 500);

  for (size_t i = 0; i < day_count; i++) {
    const avanto_DayPlan *day = &plan.ok.days.data[i];
    pass_hours(&made.ok, day->hours.data, day->hours.size);
    CHECK(avanto_Lake_chop(&made.ok).kilograms == day->work.kilograms);
  }

  avanto_drop_Plan(&plan.ok);
  avanto_drop_Lake(&made.ok);
}

// With the pump in the middle, nearly all of the hole depends on its hours.
static void largest_plans(void) {
  avanto_Site site = site_at((avanto_Point){0, 0}, avanto_max_hole_span, 500);
  site.pump.position = (avanto_Point){50, 50};
  site.pump.heading_degrees.is_some = false;
  plan_and_follow(site, 1, 48);
  plan_and_follow(site_at((avanto_Point){0, 0}, 4, 25), 14, 48);
}

// The largest pump runs for an hour in each of three places that are far apart.
static void largest_pump_is_carried_around(void) {
  avanto_Site site = site_at((avanto_Point){0, 0}, avanto_max_hole_span, 500);
  site.first_cover.black_ice = 100000;
  avanto_LakeOrSiteProblem made = avanto_Lake_new(&site);
  CHECK(made.kind == avanto_LakeOrSiteProblem_ok);

  avanto_Hour pumping = {-5, 3, 0, 0, 3, true};
  for (int i = 1; i <= 3; i++) {
    site.pump.position.east = -200 * i;
    CHECK(avanto_Lake_change_pump(&made.ok, &site.pump).kind == avanto_NothingOrSiteProblem_ok);
    pass_hours(&made.ok, &pumping, 1);

    avanto_ThinnedSquareList thinned = avanto_Lake_thinned_ice(&made.ok);
    CHECK(thinned.size > 100000u * i);
    avanto_drop_ThinnedSquareList(&thinned);
  }

  avanto_drop_Lake(&made.ok);
}

// Trying every pair of this dock's sides for a crossing would take minutes.
static void dock_with_many_corners(void) {
  enum { CORNERS = 400000 };
  static avanto_Point dock[CORNERS];
  for (int i = 0; i < CORNERS; i++) {
    dock[i] = (avanto_Point){-5 + cos(2 * M_PI * i / CORNERS), 4 * sin(2 * M_PI * i / CORNERS)};
  }

  avanto_Site site = site_at((avanto_Point){0, 0}, 1, 1);
  site.dock = (avanto_PointList){dock, CORNERS, 0};
  avanto_LakeOrSiteProblem made = avanto_Lake_new(&site);
  CHECK(made.kind == avanto_LakeOrSiteProblem_ok);
  avanto_drop_Lake(&made.ok);
}

// From November to the end of May, with 170 mm of precipitation and the pump on at night.
static void whole_winter(void) {
  avanto_Site site = site_at((avanto_Point){0, 0}, 4, 25);
  avanto_LakeOrSiteProblem made = avanto_Lake_new(&site);
  CHECK(made.kind == avanto_LakeOrSiteProblem_ok);

  int64_t thickest = 0;
  size_t most_layers = 0;
  for (int day = 0; day < 210; day++) {
    avanto_Hour hours[24];
    for (int i = 0; i < 24; i++) {
      hours[i] = (avanto_Hour){
          .air_celsius = 4 - 12 * sin(M_PI * day / 180) + 5 * sin(day),
          .wind_metres_per_second = 3,
          .sun_watts_per_square_metre = i < 8 ? day * day / 80.0 : 0,
          .precipitation_millimetres = day % 5 == 0 ? 0.17 : 0,
          .bottom_water_celsius = 3,
          .is_pump_on = i >= 12,
      };
    }

    pass_hours(&made.ok, hours, 24);
    avanto_Lake_chop(&made.ok);
    avanto_Profile profile = avanto_Lake_undisturbed_profile(&made.ok);
    if (profile.total > thickest) thickest = profile.total;
    if (profile.layers.size > most_layers) most_layers = profile.layers.size;
    avanto_drop_Profile(&profile);
  }

  // A lake in central Finland gets roughly half a metre of ice, and is open again by June.
  CHECK(400000 < thickest && thickest < 800000);
  CHECK(5 <= most_layers && most_layers < 20);
  CHECK(avanto_Lake_opening(&made.ok).kind == avanto_Opening_unbounded);
  avanto_drop_Lake(&made.ok);
}

int main(void) {
  largest_site_in_the_wildest_weather();
  largest_plans();
  largest_pump_is_carried_around();
  dock_with_many_corners();
  whole_winter();
}
