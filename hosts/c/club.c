// A small program for the club. It reads a line of weather for each day, and shows what the
// volunteers find at seven the next morning. The pump runs between two whole hours each day:
//
//     club 22 7 < january.txt
//
// Or each line ends with the day's prices, and it plans the hours for a pump of 750 W, so that there
// are at most 25 minutes of chopping:
//
//     club plan 750 25 < week.txt

#include "avanto.h"
#include <ctype.h>
#include <math.h>
#include <stdio.h>
#include <stdlib.h>
#include <string.h>

#define COUNT(array) (sizeof(array) / sizeof *(array))
#define SPACES " \t\n\v\f\r"

enum { MORNING = 7, HOURS_PER_DAY = 24 };

static avanto_Point shoreline[] = {{-300, 40}, {-30, 3}, {-9, 2}, {-3, 0},  {4, 0},     {7, 3},
                                   {8, 9},     {11, 10}, {14, 4}, {250, 60}, {100, 700}, {-200, 600}};
static avanto_Point dock[] = {{-1, -2}, {1, -2}, {1, 6}, {-1, 6}};
static avanto_Point hole[] = {{-2, 6}, {2, 6}, {2, 10}, {-2, 10}};

static const avanto_Site site = {
    .shoreline = {shoreline, COUNT(shoreline), 0},
    .dock = {dock, COUNT(dock), 0},
    .hole = {hole, COUNT(hole), 0},
    .pump = {.position = {0, 6.5}, .litres_per_second = 25, .heading_degrees = {true, 0}},
    .first_cover = {.black_ice = 150000},
};

typedef struct { int from, to; } Schedule;
typedef struct { double low, high, wind, noon_sun, precipitation, bottom_water; } Day;
typedef struct { long long pumped_hours, watt_hours, cents, minutes; } Totals;
typedef struct { int64_t watts, limit; Totals totals; } Planner;

static const char *const readings[] = {
    [avanto_Reading_air] = "air temperature",
    [avanto_Reading_wind] = "wind",
    [avanto_Reading_sun] = "sunlight",
    [avanto_Reading_precipitation] = "precipitation",
    [avanto_Reading_bottom_water] = "bottom water temperature",
};

static bool is_pump_on(Schedule schedule, int clock) {
  if (schedule.from <= schedule.to) return schedule.from <= clock && clock < schedule.to;
  return clock >= schedule.from || clock < schedule.to;
}

// The air is warmest at two in the afternoon, and the sun is up from nine to three.
static avanto_Hour hour_of(Day day, Schedule schedule, int clock) {
  double warmth = (1 + cos((clock - 14) * M_PI / 12)) / 2;
  double daylight = 9 < clock && clock < 15 ? cos((clock - 12) * M_PI / 6) : 0;

  // Rounding can take this sum above the high, but never below the low. fmin would hide a NaN.
  double air = day.low + (day.high - day.low) * warmth;
  if (air > day.high) air = day.high;

  return (avanto_Hour){
      .air_celsius = air,
      .wind_metres_per_second = day.wind,
      .sun_watts_per_square_metre = day.noon_sun * daylight,
      .precipitation_millimetres = day.precipitation / HOURS_PER_DAY,
      .bottom_water_celsius = day.bottom_water,
      .is_pump_on = is_pump_on(schedule, clock),
  };
}

// Returns NULL if the day passed, or else the name of the reading that was refused.
static const char *pass_day(avanto_Lake *lake, Day day, Schedule schedule) {
  avanto_Hour hours[HOURS_PER_DAY];
  for (int i = 0; i < HOURS_PER_DAY; i++) hours[i] = hour_of(day, schedule, (MORNING + i) % HOURS_PER_DAY);
  avanto_NothingOrBadHour passed = avanto_Lake_pass_hours(lake, (avanto_HourSlice){hours, HOURS_PER_DAY});
  return passed.kind == avanto_NothingOrBadHour_ok ? NULL : readings[passed.failed.reading];
}

// Every hour is free, so the pumped hours are all in one run.
static void print_plan(const avanto_DayPlan *plan) {
  if (plan->pumped_hours == 0 || plan->pumped_hours == HOURS_PER_DAY) {
    printf(" %5s", plan->pumped_hours ? "all" : "off");
  } else {
    int start = 0;
    while (!plan->hours.data[start].is_pump_on) start++;
    int end = start + (int)plan->pumped_hours;
    printf(" %02d-%02d", (MORNING + start) % HOURS_PER_DAY, (MORNING + end) % HOURS_PER_DAY);
  }

  printf(" %8.2f  %4s ", plan->cents / 100.0, plan->is_over_limit ? "over" : "");
}

// `plan` is NULL if the pump is on a timer.
static void print_morning(const avanto_Lake *lake, int number, const avanto_DayPlan *plan) {
  static const char *const materials[] = {
      [avanto_Material_black_ice] = "black ice",
      [avanto_Material_snow_ice] = "snow ice",
      [avanto_Material_slush] = "slush",
      [avanto_Material_snow] = "snow",
  };

  avanto_Opening opening = avanto_Lake_opening(lake);
  if (opening.kind == avanto_Opening_unbounded) printf("%3d %8s", number, "all");
  else printf("%3d %8.1f", number, opening.kind == avanto_Opening_open ? opening.open.square_metres : 0);
  avanto_drop_Opening(&opening);

  avanto_ThinnedSquareList thinned = avanto_Lake_thinned_ice(lake);
  printf(" %11.0f", thinned.size * avanto_square_side * avanto_square_side);
  avanto_drop_ThinnedSquareList(&thinned);

  avanto_Chopping work = avanto_Lake_chopping_work(lake);
  printf(" %8lld %8lld ", (long long)work.kilograms, (long long)work.minutes);
  if (plan) print_plan(plan);

  avanto_Profile profile = avanto_Lake_undisturbed_profile(lake);
  for (size_t i = 0; i < profile.layers.size; i++) {
    avanto_Layer layer = profile.layers.data[i];
    printf("%s %s ", i ? "," : "", materials[layer.material]);
    if (layer.thickness < 1000) printf("<0.1");
    else printf("%.1f", layer.thickness / 1e4);
  }

  puts(profile.layers.size ? "" : " open water");
  avanto_drop_Profile(&profile);
}

static void print_totals(Totals totals) {
  int decimals = totals.watt_hours % 10 ? 3 : 2;
  printf("\nTotals: %lld hours, %.*f kWh, %.2f euros and %lld minutes.\n", totals.pumped_hours, decimals,
         totals.watt_hours / 1000.0, totals.cents / 100.0, totals.minutes);
}

static const char hazard_symbols[] = {
    [avanto_Hazard_open_water] = '~', [avanto_Hazard_thinned_ice] = '!', [avanto_Hazard_untested_ice] = '.'};

static char symbol_at(const avanto_Lake *lake, avanto_Point point) {
  avanto_Spot spot = avanto_Lake_spot_at(lake, &point);
  char symbol = spot.kind == avanto_Spot_lake   ? hazard_symbols[spot.lake.hazard]
                : spot.kind == avanto_Spot_dock ? '='
                                                : '#';
  avanto_drop_Spot(&spot);
  return symbol;
}

static void print_map(const avanto_Lake *lake) {
  puts("\nAfter the last morning's chopping. North is up, and a row is one metre.");
  for (double north = 30.5; north > -2; north--) {
    for (double east = -17.75; east < 18; east += 0.5) putchar(symbol_at(lake, (avanto_Point){east, north}));
    putchar('\n');
  }

  puts("# Land.  = Dock.");
  for (avanto_Hazard hazard = 0; hazard < COUNT(hazard_symbols); hazard++) {
    avanto_Str warning = avanto_Hazard_warning(hazard);
    printf("%c %.*s\n", hazard_symbols[hazard], (int)warning.size, warning.data);
  }
}

static bool read_clock(const char *text, int *clock) {
  char extra;
  return sscanf(text, "%2d%c", clock, &extra) == 1 && 0 <= *clock && *clock <= HOURS_PER_DAY;
}

static bool read_whole(const char *text, int64_t low, int64_t high, int64_t *number) {
  char *end;
  *number = strtoll(text, &end, 10);
  return end != text && !*end && low <= *number && *number <= high;
}

// Returns the rest of the text, or NULL if it doesn't start with a number.
static const char *read_number(const char *text, double *number) {
  int size;
  return sscanf(text, "%lf%n", number, &size) == 1 ? text + size : NULL;
}

static bool is_end_of_word(const char *text) { return !*text || isspace((unsigned char)*text); }

// Says whether the text starts with two numbers that have no white space between them.
static bool runs_together(const char *text) {
  double number;
  const char *rest = read_number(text, &number);
  return rest && !is_end_of_word(rest) && read_number(rest, &number);
}

// Returns the rest of the line, or NULL if its first six words aren't one number each.
static const char *read_weather(const char *line, Day *day) {
  double *numbers[] = {&day->low, &day->high, &day->wind, &day->noon_sun, &day->precipitation, &day->bottom_water};
  for (size_t i = 0; i < COUNT(numbers); i++) {
    line = read_number(line, numbers[i]);
    if (!line || !is_end_of_word(line)) return NULL;
  }

  return line;
}

// Reads the weather and a price for each hour. Returns NULL, or else what's wrong with the line.
static const char *read_priced_day(const char *line, Day *day, int64_t prices[HOURS_PER_DAY]) {
  const char *miscounted = "expected six numbers, and then 1 or 24 prices";
  const char *rest = read_weather(line, day);
  if (!rest) return miscounted;

  int count = 0;
  bool are_whole = true;
  while (*(rest += strspn(rest, SPACES))) {
    if (count == HOURS_PER_DAY || runs_together(rest)) return miscounted;

    char *end;
    prices[count++] = strtoll(rest, &end, 10);
    rest += strcspn(rest, SPACES);
    if (end != rest) are_whole = false;
  }

  if (count != 1 && count != HOURS_PER_DAY) return miscounted;
  for (int i = count; i < HOURS_PER_DAY; i++) prices[i] = prices[0];
  return are_whole ? NULL : "the price isn't a whole number";
}

// These two say why a day is refused, and return false.
static bool refuse(int number, const char *reason) {
  fprintf(stderr, "day %d: %s\n", number, reason);
  return false;
}

static bool refuse_range(int number, const char *name) {
  fprintf(stderr, "day %d: the %s is out of range\n", number, name);
  return false;
}

// Returns false if the line couldn't be used.
static bool run_day(avanto_Lake *lake, Schedule schedule, const char *line, int number) {
  Day day;
  const char *rest = read_weather(line, &day);
  if (!rest || rest[strspn(rest, SPACES)]) return refuse(number, "expected six numbers");
  if (day.low > day.high) return refuse(number, "the low is above the high");

  const char *refused = pass_day(lake, day, schedule);
  if (refused) return refuse_range(number, refused);

  print_morning(lake, number, NULL);
  avanto_Lake_chop(lake);
  return true;
}

static avanto_PlanOrPlanProblem plan_day(const avanto_Lake *lake, const Planner *planner, Day day,
                                         const int64_t prices[HOURS_PER_DAY]) {
  avanto_ForecastHour hours[HOURS_PER_DAY];
  for (int i = 0; i < HOURS_PER_DAY; i++) {
    avanto_Hour weather = hour_of(day, (Schedule){0, 0}, (MORNING + i) % HOURS_PER_DAY);
    hours[i] = (avanto_ForecastHour){
        .air_celsius = weather.air_celsius,
        .wind_metres_per_second = weather.wind_metres_per_second,
        .sun_watts_per_square_metre = weather.sun_watts_per_square_metre,
        .precipitation_millimetres = weather.precipitation_millimetres,
        .bottom_water_celsius = weather.bottom_water_celsius,
        .price = prices[i],
        .pump = avanto_PumpSetting_free,
    };
  }

  avanto_ForecastDay forecast = {.hours = {hours, HOURS_PER_DAY, 0}};
  return avanto_Lake_plan(lake, planner->watts, planner->limit, (avanto_ForecastDaySlice){&forecast, 1});
}

// Plans a day and follows that plan. Returns false if the line couldn't be used.
static bool run_planned_day(avanto_Lake *lake, Planner *planner, const char *line, int number) {
  Day day;
  int64_t prices[HOURS_PER_DAY];
  const char *wrong = read_priced_day(line, &day, prices);
  if (wrong) return refuse(number, wrong);
  if (day.low > day.high) return refuse(number, "the low is above the high");

  avanto_PlanOrPlanProblem plan = plan_day(lake, planner, day, prices);
  if (plan.kind == avanto_PlanOrPlanProblem_failed) {
    // The arguments have been checked, so only a reading or a price can be wrong.
    bool is_reading = plan.failed.kind == avanto_PlanProblem_bad_reading;
    return refuse_range(number, is_reading ? readings[plan.failed.bad_reading.reading] : "price");
  }

  // The lake never refuses a plan's hours.
  const avanto_DayPlan *planned = &plan.ok.days.data[0];
  avanto_Lake_pass_hours(lake, (avanto_HourSlice){planned->hours.data, planned->hours.size});
  print_morning(lake, number, planned);
  avanto_Lake_chop(lake);

  planner->totals.pumped_hours += plan.ok.pumped_hours;
  planner->totals.watt_hours += plan.ok.watt_hours;
  planner->totals.cents += plan.ok.cents;
  planner->totals.minutes += plan.ok.minutes;
  avanto_drop_Plan(&plan.ok);
  return true;
}

// Follows the schedule if `planner` is NULL. Returns false if a day couldn't be read or used.
static bool run_days(avanto_Lake *lake, Schedule schedule, Planner *planner) {
  printf("day  open m2  thinned m2  chop kg  minutes  %sundisturbed lake, from the bottom up, in cm\n",
         planner ? " pump    euros        " : "");

  char *line = NULL;
  size_t capacity = 0;
  int number = 1;
  bool is_good = true;
  for (ssize_t size; is_good && (size = getline(&line, &capacity, stdin)) != -1;) {
    bool is_blank = strspn(line, " \t\r\n") == (size_t)size;
    if (is_blank || line[0] == '#') continue;

    is_good = planner ? run_planned_day(lake, planner, line, number) : run_day(lake, schedule, line, number);
    number++;
  }

  free(line);
  if (is_good && !feof(stdin)) return refuse(number, "couldn't read the weather");
  return is_good;
}

int main(int argc, char **argv) {
  Schedule schedule = {0};
  Planner planner = {0};
  bool is_timed = argc == 3 && read_clock(argv[1], &schedule.from) && read_clock(argv[2], &schedule.to);
  bool is_planned = argc == 4 && strcmp(argv[1], "plan") == 0 &&
                    read_whole(argv[2], 1, avanto_max_pump_watts, &planner.watts) &&
                    read_whole(argv[3], 0, avanto_max_chopping_limit, &planner.limit);
  if (!is_timed && !is_planned) {
    fputs("usage: club PUMP_ON_HOUR PUMP_OFF_HOUR < WEATHER, with hours from 0 to 24\n"
          "       club plan WATTS MINUTES < WEATHER_AND_PRICES, with 1 to 100000 watts and 0 to 100000 minutes\n",
          stderr);
    return 2;
  }

  avanto_LakeOrSiteProblem made = avanto_Lake_new(&site);
  if (made.kind == avanto_LakeOrSiteProblem_failed) {
    avanto_Str message = avanto_SiteProblem_message(made.failed);
    fprintf(stderr, "%.*s\n", (int)message.size, message.data);
    return 1;
  }

  bool is_done = run_days(&made.ok, schedule, is_planned ? &planner : NULL);
  if (is_done && is_planned) print_totals(planner.totals);
  if (is_done) print_map(&made.ok);
  avanto_drop_Lake(&made.ok);
  if (fflush(stdout) != 0 || ferror(stdout)) {
    fputs("couldn't write the report\n", stderr);
    return 1;
  }

  return is_done ? 0 : 1;
}
